// How a restore tells the versions of one draft by their ids. Nothing else writes or parses these.
//
// A draft starts with a random id, or with the example's, and keeps it when it's issued. A restore
// can bring two drafts or invoices with one id together, and one of them then gets another:
//
//   ID-kept       An invoice from the backup, or her own draft that makes way for one.
//   ID-kept-HASH  A draft from the backup. ID is the one that it started with, and HASH is of its
//                 words, so a later restore of that draft works out the same id.
//
// Either form gets one more "-kept" for as long as it's taken. These ids are in storage and in
// backups, so neither the forms nor the hash can change.
import fnv
import json
import ./example
import ./invoice { Invoice }

const mark = "-kept"

// This is `wanted` itself if that's free.
pub fn free_id(wanted: Str, is_taken: pure fn(Str) -> Bool) -> Text {
  claim not is_taken(result)

  var id = Text(wanted)
  while is_taken(id) { id += mark }

  id
}

pub fn id_from_words(draft: Invoice) -> Text {
  words = json.encode(Invoice { ..draft, id: "" })
  "{first_id(draft.id)}{mark}-{fnv.hash_64(words.bytes).hex(16)}"
}

// Whether `free_id` may have made this from the id that `id_from_words` gave.
pub fn is_made_from(id: Str, from_words: Str) -> Bool { id.starts_with(from_words) }

pub fn are_of_one_draft(id: Str, other: Str) -> Bool { first_id(id) == first_id(other) }

// Only a random id is sure to mean the same work in two browsers. Each of them has the example's,
// and each can make the same kept one.
pub fn is_random(id: Str) -> Bool { not example.is_its_id(id) and not id.contains(mark) }

fn first_id(id: Str) -> Str { id.cut_text(mark).0 }
