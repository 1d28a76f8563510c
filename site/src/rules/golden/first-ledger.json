{"issued":[{"number":"EXAMPLE-1","document":{"invoice":{"id":"example","sender":{"name":"Mara Lindqvist Design","details":"Lindenstraße 14, 04109 Leipzig\nmara@lindqvist.example · VAT DE 000 000 000"},"client":{"name":"Korn & Kruste Bakery","details":"Jonas Weidner\nBäckergasse 3, 01067 Dresden"},"subject":"A new identity for the bakery","days_to_pay":14,"lines":[{"id":1,"description":"Brand workshop\nTwo mornings at the bakery","quantity":6.00,"terms":{"kind":"hours","price":95.00,"tax":{"rate":19.000,"is_included":false}},"discount":"nothing"},{"id":2,"description":"Design\nLogo, lettering and colors","quantity":18.50,"terms":{"kind":"hours","price":95.00,"tax":{"rate":19.000,"is_included":false}},"discount":"nothing"},{"id":3,"description":"Design\nBread bags, cake boxes and cups","quantity":12.00,"terms":{"kind":"hours","price":95.00,"tax":{"rate":19.000,"is_included":false}},"discount":{"percent":15.000}},{"id":4,"description":"Illustration\nSeven grains, drawn in ink","quantity":9.00,"terms":{"kind":"hours","price":95.00,"tax":{"rate":19.000,"is_included":false}},"discount":"nothing"},{"id":5,"description":"Print artwork","quantity":4.25,"terms":{"kind":"hours","price":70.00,"tax":{"rate":19.000,"is_included":false}},"discount":"nothing"},{"id":6,"description":"Brand book, hardbound","quantity":12.00,"terms":{"kind":"goods","price":32.10,"tax":{"rate":7.000,"is_included":true}},"discount":"nothing"},{"id":7,"description":"Train to Dresden and back","quantity":2.00,"terms":{"kind":"expense","price":58.40,"tax":{"rate":7.000,"is_included":true}},"discount":"nothing"},{"id":8,"description":"Enamel shop sign","quantity":1.00,"terms":{"kind":"goods","price":340.00,"tax":{"rate":19.000,"is_included":false}},"discount":{"amount":40.00}},{"id":9,"description":"Design\nMenu board and price tags","quantity":5.00,"terms":{"kind":"hours","price":95.00,"tax":{"rate":19.000,"is_included":false}},"discount":"nothing"},{"id":10,"description":"Recipe booklet","quantity":250.00,"terms":{"kind":"goods","price":2.14,"tax":{"rate":7.000,"is_included":true}},"discount":"nothing"},{"id":11,"description":"Typeface license","quantity":1.00,"terms":{"kind":"expense","price":180.00,"tax":{"rate":19.000,"is_included":false}},"discount":"nothing"},{"id":12,"description":"Press check","quantity":2.50,"terms":{"kind":"hours","price":70.00,"tax":{"rate":19.000,"is_included":false}},"discount":"nothing"},{"id":13,"description":"Rubber stamp","quantity":3.00,"terms":{"kind":"goods","price":24.00,"tax":{"rate":19.000,"is_included":false}},"discount":"nothing"},{"id":14,"description":"Trademark filing fee","quantity":1.00,"terms":{"kind":"expense","price":290.00,"tax":{"rate":0.000,"is_included":false}},"discount":"nothing"},{"id":15,"description":"Handover of files and templates","quantity":1.50,"terms":{"kind":"hours","price":70.00,"tax":{"rate":19.000,"is_included":false}},"discount":"nothing"}],"discount":{"percent":5.000},"payment":"By transfer, quoting the invoice number\nIBAN DE00 0000 0000 0000 0000 00","notes":"Thank you for the work, and for the bread.","style":{"currency":"eur","paper":"a4","ink":"pine","tax_name":"vat"}},"date":"2027-01-08","bill":{"charges":[{"full":570.00,"discount":0.00,"amount":570.00,"tax":{"rate":19.000,"is_included":false},"is_expense":false},{"full":1757.50,"discount":0.00,"amount":1757.50,"tax":{"rate":19.000,"is_included":false},"is_expense":false},{"full":1140.00,"discount":171.00,"amount":969.00,"tax":{"rate":19.000,"is_included":false},"is_expense":false},{"full":855.00,"discount":0.00,"amount":855.00,"tax":{"rate":19.000,"is_included":false},"is_expense":false},{"full":297.50,"discount":0.00,"amount":297.50,"tax":{"rate":19.000,"is_included":false},"is_expense":false},{"full":385.20,"discount":0.00,"amount":385.20,"tax":{"rate":7.000,"is_included":true},"is_expense":false},{"full":116.80,"discount":0.00,"amount":116.80,"tax":{"rate":7.000,"is_included":true},"is_expense":true},{"full":340.00,"discount":40.00,"amount":300.00,"tax":{"rate":19.000,"is_included":false},"is_expense":false},{"full":475.00,"discount":0.00,"amount":475.00,"tax":{"rate":19.000,"is_included":false},"is_expense":false},{"full":535.00,"discount":0.00,"amount":535.00,"tax":{"rate":7.000,"is_included":true},"is_expense":false},{"full":180.00,"discount":0.00,"amount":180.00,"tax":{"rate":19.000,"is_included":false},"is_expense":true},{"full":175.00,"discount":0.00,"amount":175.00,"tax":{"rate":19.000,"is_included":false},"is_expense":false},{"full":72.00,"discount":0.00,"amount":72.00,"tax":{"rate":19.000,"is_included":false},"is_expense":false},{"full":290.00,"discount":0.00,"amount":290.00,"tax":{"rate":0.000,"is_included":false},"is_expense":true},{"full":105.00,"discount":0.00,"amount":105.00,"tax":{"rate":19.000,"is_included":false},"is_expense":false}],"subtotal":7083.00,"discountable":6496.20,"discount":324.81,"bands":[{"tax":{"rate":19.000,"is_included":false},"discountable":5576.00,"expenses":180.00,"discount":278.80,"net":5477.20,"tax_amount":1040.67},{"tax":{"rate":7.000,"is_included":true},"discountable":920.20,"expenses":116.80,"discount":46.01,"net":926.16,"tax_amount":64.83},{"tax":{"rate":0.000,"is_included":false},"discountable":0.00,"expenses":290.00,"discount":0.00,"net":290.00,"tax_amount":0.00}],"due":7798.86},"sheets":[{"start":0,"end":14,"brought":0.00,"carried":6978.00,"is_overfull":false},{"start":14,"end":15,"brought":6978.00,"carried":7083.00,"is_overfull":false}]}},{"number":"2027-001","document":{"invoice":{"id":"tied","sender":{"name":"Ada","details":""},"client":{"name":"Bo","details":""},"subject":"","date":"2027-01-04","days_to_pay":14,"lines":[{"id":1,"description":"Work","quantity":1.00,"terms":{"kind":"hours","price":100.00,"tax":{"rate":7.000,"is_included":true}},"discount":"nothing"},{"id":2,"description":"Work","quantity":1.00,"terms":{"kind":"hours","price":100.00,"tax":{"rate":7.000,"is_included":false}},"discount":"nothing"},{"id":3,"description":"Work","quantity":1.00,"terms":{"kind":"hours","price":100.00,"tax":{"rate":19.000,"is_included":true}},"discount":"nothing"}],"discount":{"amount":0.05},"payment":"","notes":"","style":{"currency":"eur","paper":"a4","ink":"pine","tax_name":"vat"}},"date":"2027-01-04","bill":{"charges":[{"full":100.00,"discount":0.00,"amount":100.00,"tax":{"rate":7.000,"is_included":true},"is_expense":false},{"full":100.00,"discount":0.00,"amount":100.00,"tax":{"rate":7.000,"is_included":false},"is_expense":false},{"full":100.00,"discount":0.00,"amount":100.00,"tax":{"rate":19.000,"is_included":true},"is_expense":false}],"subtotal":300.00,"discountable":300.00,"discount":0.05,"bands":[{"tax":{"rate":19.000,"is_included":true},"discountable":100.00,"expenses":0.00,"discount":0.02,"net":84.02,"tax_amount":15.96},{"tax":{"rate":7.000,"is_included":false},"discountable":100.00,"expenses":0.00,"discount":0.02,"net":99.98,"tax_amount":7.00},{"tax":{"rate":7.000,"is_included":true},"discountable":100.00,"expenses":0.00,"discount":0.01,"net":93.45,"tax_amount":6.54}],"due":306.95},"sheets":[{"start":0,"end":3,"brought":0.00,"carried":300.00,"is_overfull":false}]}}]}