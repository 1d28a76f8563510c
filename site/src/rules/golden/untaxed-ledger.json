{"issued":[{"number":"2027-001","document":{"invoice":{"id":"9b8c9212-c7ae-4987-9dd6-9ee30808bcd2","sender":{"name":"Ada","details":""},"client":{"name":"Bo","details":""},"subject":"","days_to_pay":14,"lines":[{"id":0,"description":"Work","quantity":6.00,"terms":{"kind":"hours","price":60.00,"tax":{"rate":0.000,"is_included":false}},"discount":"nothing"}],"discount":"nothing","payment":"","notes":"","style":{"currency":"eur","paper":"a4","ink":"pine","tax_name":"vat"}},"date":"2027-03-01","bill":{"charges":[{"full":360.00,"discount":0.00,"amount":360.00,"tax":{"rate":0.000,"is_included":false},"is_expense":false}],"subtotal":360.00,"discountable":360.00,"discount":0.00,"bands":[{"tax":{"rate":0.000,"is_included":false},"discountable":360.00,"expenses":0.00,"discount":0.00,"net":360.00,"tax_amount":0.00}],"due":360.00},"sheets":[{"start":0,"end":1,"brought":0.00,"carried":360.00,"is_overfull":false}]}}],"credit_notes":[{"number":"CN-2027-001","document":{"source":{"invoice":"2027-001","date":"2027-03-01","heading":{"sender":{"name":"Ada","details":""},"client":{"name":"Bo","details":""},"subject":"","style":{"currency":"eur","paper":"a4","ink":"pine","tax_name":"vat"}},"discount":"nothing"},"place":0,"date":"2027-03-01","reason":"Too much","credit":{"rows":[{"index":0,"line":{"id":0,"description":"Work","quantity":1.00,"terms":{"kind":"hours","price":60.00,"tax":{"rate":0.000,"is_included":false}},"discount":"nothing"},"charge":{"full":60.00,"discount":0.00,"amount":60.00,"tax":{"rate":0.000,"is_included":false},"is_expense":false}}],"subtotal":60.00,"discountable":60.00,"discount":0.00,"bands":[{"tax":{"rate":0.000,"is_included":false},"discountable":60.00,"expenses":0.00,"discount":0.00,"net":60.00,"tax_amount":0.00}],"amount":60.00},"sheets":[{"start":0,"end":1,"brought":0.00,"carried":60.00,"is_overfull":false}]},"was_paid":false}]}