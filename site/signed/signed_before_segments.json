{"draft":"Larkhaven Bank: results for the year ended 31 December 2026\n\nChief executive’s review\n\nLarkhaven had its strongest year in a decade. Net profit was €1.2 billion (2025: €1.1 billion), on total income of €4.8 billion. Net interest income rose to €3,412 million, and trading income recovered to €303 million from €(42) million in 2025.\n\nWe held operating expenses to €2.6 billion while rebuilding our payments platform. Impairment charges climbed to €0.6 billion, mostly on commercial property.\n\nIncome statement\n\n€ million\tYear ended 31 Dec 2026\tYear ended 31 Dec 2025\nNet interest income\t3,412\t3,188\nFee income\t1,096\t1,021\nTrading income\t303\t(42)\nTotal income\t4,812\t4,167\nOperating expenses\t(2,604)\t(2,391)\nImpairment charges\t(538)\t(310)\nTax\t(421)\t(368)\nNet profit\t1,249\t1,098\n\nLending and funding\n\nMortgages grew to €61.5 billion as first-time buyers returned. Customer deposits reached €118.4 billion, or US$128.9 billion at the closing rate. Our capital ratio ended the year at 14.2%.\n\n€ million\tAs at 31 Dec 2026\tAs at 31 Dec 2025\nMortgages\t61,480\t58,912\nBusiness loans\t34,275\t33,140\nConsumer loans\t8,906\t8,455\nLess: loss allowance\t1,318\t1,102\nNet loans\t103,433\t99,405\nCustomer deposits\t118,362\t112,047\nCapital ratio\t14.23%\t13.87%\n\nOutlook\n\nWith net profit of €1.25 billion behind us, we expect another year of growth. Fee income of €1,069 million gives us a base that doesn’t depend on interest rates.\n","tags":[[607,{"concept":"Net interest income","basis":{"span":"year","date":"2026-12-31","currency":"EUR"},"scale":"millions","is_reversed":false}],[613,{"concept":"Net interest income","basis":{"span":"year","date":"2025-12-31","currency":"EUR"},"scale":"millions","is_reversed":false}],[630,{"concept":"Fee income","basis":{"span":"year","date":"2026-12-31","currency":"EUR"},"scale":"millions","is_reversed":false}],[636,{"concept":"Fee income","basis":{"span":"year","date":"2025-12-31","currency":"EUR"},"scale":"millions","is_reversed":false}],[657,{"concept":"Trading income","basis":{"span":"year","date":"2026-12-31","currency":"EUR"},"scale":"millions","is_reversed":false}],[661,{"concept":"Trading income","basis":{"span":"year","date":"2025-12-31","currency":"EUR"},"scale":"millions","is_reversed":false}],[679,{"concept":"Total income","basis":{"span":"year","date":"2026-12-31","currency":"EUR"},"scale":"millions","is_reversed":false}],[685,{"concept":"Total income","basis":{"span":"year","date":"2025-12-31","currency":"EUR"},"scale":"millions","is_reversed":false}],[710,{"concept":"Operating expenses","basis":{"span":"year","date":"2026-12-31","currency":"EUR"},"scale":"millions","is_reversed":false}],[718,{"concept":"Operating expenses","basis":{"span":"year","date":"2025-12-31","currency":"EUR"},"scale":"millions","is_reversed":false}],[745,{"concept":"Impairment charges","basis":{"span":"year","date":"2026-12-31","currency":"EUR"},"scale":"millions","is_reversed":false}],[751,{"concept":"Impairment charges","basis":{"span":"year","date":"2025-12-31","currency":"EUR"},"scale":"millions","is_reversed":false}],[761,{"concept":"Tax","basis":{"span":"year","date":"2026-12-31","currency":"EUR"},"scale":"millions","is_reversed":false}],[767,{"concept":"Tax","basis":{"span":"year","date":"2025-12-31","currency":"EUR"},"scale":"millions","is_reversed":false}],[784,{"concept":"Net profit","basis":{"span":"year","date":"2026-12-31","currency":"EUR"},"scale":"millions","is_reversed":false}],[790,{"concept":"Net profit","basis":{"span":"year","date":"2025-12-31","currency":"EUR"},"scale":"millions","is_reversed":false}],[1070,{"concept":"Mortgages","basis":{"span":"instant","date":"2026-12-31","currency":"EUR"},"scale":"millions","is_reversed":false}],[1077,{"concept":"Mortgages","basis":{"span":"instant","date":"2025-12-31","currency":"EUR"},"scale":"millions","is_reversed":false}],[1099,{"concept":"Business loans","basis":{"span":"instant","date":"2026-12-31","currency":"EUR"},"scale":"millions","is_reversed":false}],[1106,{"concept":"Business loans","basis":{"span":"instant","date":"2025-12-31","currency":"EUR"},"scale":"millions","is_reversed":false}],[1128,{"concept":"Consumer loans","basis":{"span":"instant","date":"2026-12-31","currency":"EUR"},"scale":"millions","is_reversed":false}],[1134,{"concept":"Consumer loans","basis":{"span":"instant","date":"2025-12-31","currency":"EUR"},"scale":"millions","is_reversed":false}],[1161,{"concept":"Loss allowance","basis":{"span":"instant","date":"2026-12-31","currency":"EUR"},"scale":"millions","is_reversed":false}],[1167,{"concept":"Loss allowance","basis":{"span":"instant","date":"2025-12-31","currency":"EUR"},"scale":"millions","is_reversed":false}],[1183,{"concept":"Net loans","basis":{"span":"instant","date":"2026-12-31","currency":"EUR"},"scale":"millions","is_reversed":false}],[1191,{"concept":"Net loans","basis":{"span":"instant","date":"2025-12-31","currency":"EUR"},"scale":"millions","is_reversed":false}],[1216,{"concept":"Customer deposits","basis":{"span":"instant","date":"2026-12-31","currency":"EUR"},"scale":"millions","is_reversed":false}],[1224,{"concept":"Customer deposits","basis":{"span":"instant","date":"2025-12-31","currency":"EUR"},"scale":"millions","is_reversed":false}],[1246,{"concept":"Capital ratio","basis":{"span":"instant","date":"2026-12-31","currency":"%"},"scale":"ones","is_reversed":false}],[1253,{"concept":"Capital ratio","basis":{"span":"instant","date":"2025-12-31","currency":"%"},"scale":"ones","is_reversed":false}],[150,{"concept":"Net profit","basis":{"span":"year","date":"2026-12-31","currency":"EUR"},"scale":"billions","is_reversed":false}],[172,{"concept":"Net profit","basis":{"span":"year","date":"2025-12-31","currency":"EUR"},"scale":"billions","is_reversed":false}],[208,{"concept":"Total income","basis":{"span":"year","date":"2026-12-31","currency":"EUR"},"scale":"billions","is_reversed":false}],[252,{"concept":"Net interest income","basis":{"span":"year","date":"2026-12-31","currency":"EUR"},"scale":"millions","is_reversed":false}],[302,{"concept":"Trading income","basis":{"span":"year","date":"2026-12-31","currency":"EUR"},"scale":"millions","is_reversed":false}],[322,{"concept":"Trading income","basis":{"span":"year","date":"2025-12-31","currency":"EUR"},"scale":"millions","is_reversed":false}],[378,{"concept":"Operating expenses","basis":{"span":"year","date":"2026-12-31","currency":"EUR"},"scale":"billions","is_reversed":true}],[463,{"concept":"Impairment charges","basis":{"span":"year","date":"2026-12-31","currency":"EUR"},"scale":"billions","is_reversed":true}],[836,{"concept":"Mortgages","basis":{"span":"instant","date":"2026-12-31","currency":"EUR"},"scale":"billions","is_reversed":false}],[909,{"concept":"Customer deposits","basis":{"span":"instant","date":"2026-12-31","currency":"EUR"},"scale":"billions","is_reversed":false}],[930,{"concept":"Customer deposits","basis":{"span":"instant","date":"2026-12-31","currency":"USD"},"scale":"billions","is_reversed":false}],[1004,{"concept":"Capital ratio","basis":{"span":"instant","date":"2026-12-31","currency":"%"},"scale":"ones","is_reversed":false}]],"sums":[{"total":"Total income","parts":[{"concept":"Net interest income","is_subtracted":false},{"concept":"Fee income","is_subtracted":false},{"concept":"Trading income","is_subtracted":false}]},{"total":"Net profit","parts":[{"concept":"Total income","is_subtracted":false},{"concept":"Operating expenses","is_subtracted":false},{"concept":"Impairment charges","is_subtracted":false},{"concept":"Tax","is_subtracted":false}]},{"total":"Net loans","parts":[{"concept":"Mortgages","is_subtracted":false},{"concept":"Business loans","is_subtracted":false},{"concept":"Consumer loans","is_subtracted":false},{"concept":"Loss allowance","is_subtracted":true}]}],"notes":[[{"subject":{"concept":"Impairment charges","basis":{"span":"year","date":"2026-12-31","currency":"EUR"}}},{"remark":{"reviewer":"Ines","text":"Seen.","at":"2027-03-01T09:00:00.000252Z"},"evidence":[{"concept":"Impairment charges","printed":"€0.6 billion","scale":"billions","is_reversed":true,"reading":{"steps":"-6","half_step":"50000000000000000000000"}},{"concept":"Impairment charges","printed":"(538)","scale":"millions","is_reversed":false,"reading":{"steps":"-538","half_step":"500000000000000000000"}}]}],[{"subject":{"concept":"Net loans","basis":{"span":"instant","date":"2026-12-31","currency":"EUR"}},"sum":{"total":"Net loans","parts":[{"concept":"Mortgages","is_subtracted":false},{"concept":"Business loans","is_subtracted":false},{"concept":"Consumer loans","is_subtracted":false},{"concept":"Loss allowance","is_subtracted":true}]}},{"remark":{"reviewer":"Ines","text":"Seen.","at":"2027-03-01T09:00:00.000252Z"},"evidence":[{"concept":"Mortgages","printed":"€61.5 billion","scale":"billions","is_reversed":false,"reading":{"steps":"615","half_step":"50000000000000000000000"}},{"concept":"Mortgages","printed":"61,480","scale":"millions","is_reversed":false,"reading":{"steps":"61480","half_step":"500000000000000000000"}},{"concept":"Business loans","printed":"34,275","scale":"millions","is_reversed":false,"reading":{"steps":"34275","half_step":"500000000000000000000"}},{"concept":"Consumer loans","printed":"8,906","scale":"millions","is_reversed":false,"reading":{"steps":"8906","half_step":"500000000000000000000"}},{"concept":"Loss allowance","printed":"1,318","scale":"millions","is_reversed":false,"reading":{"steps":"1318","half_step":"500000000000000000000"}},{"concept":"Net loans","printed":"103,433","scale":"millions","is_reversed":false,"reading":{"steps":"103433","half_step":"500000000000000000000"}}]}],[{"subject":{"concept":"Net profit","basis":{"span":"year","date":"2026-12-31","currency":"EUR"}},"sum":{"total":"Net profit","parts":[{"concept":"Total income","is_subtracted":false},{"concept":"Operating expenses","is_subtracted":false},{"concept":"Impairment charges","is_subtracted":false},{"concept":"Tax","is_subtracted":false}]}},{"remark":{"reviewer":"Ines","text":"Seen.","at":"2027-03-01T09:00:00.000252Z"},"evidence":[{"concept":"Total income","printed":"€4.8 billion","scale":"billions","is_reversed":false,"reading":{"steps":"48","half_step":"50000000000000000000000"}},{"concept":"Total income","printed":"4,812","scale":"millions","is_reversed":false,"reading":{"steps":"4812","half_step":"500000000000000000000"}},{"concept":"Operating expenses","printed":"€2.6 billion","scale":"billions","is_reversed":true,"reading":{"steps":"-26","half_step":"50000000000000000000000"}},{"concept":"Operating expenses","printed":"(2,604)","scale":"millions","is_reversed":false,"reading":{"steps":"-2604","half_step":"500000000000000000000"}},{"concept":"Impairment charges","printed":"€0.6 billion","scale":"billions","is_reversed":true,"reading":{"steps":"-6","half_step":"50000000000000000000000"}},{"concept":"Impairment charges","printed":"(538)","scale":"millions","is_reversed":false,"reading":{"steps":"-538","half_step":"500000000000000000000"}},{"concept":"Tax","printed":"(421)","scale":"millions","is_reversed":false,"reading":{"steps":"-421","half_step":"500000000000000000000"}},{"concept":"Net profit","printed":"€1.2 billion","scale":"billions","is_reversed":false,"reading":{"steps":"12","half_step":"50000000000000000000000"}},{"concept":"Net profit","printed":"1,249","scale":"millions","is_reversed":false,"reading":{"steps":"1249","half_step":"500000000000000000000"}}]}]],"sign_off":{"remark":{"reviewer":"Ines","text":"Seen.","at":"2027-03-01T09:00:00.000252Z"},"fingerprint":"06772453d319fcf7d1cf3f174e01b2330fff6f8975dba5d75806affa17c23551","facts_fingerprint":"a9eb6d2d30cc62958fe45f90e014025e1561b7b1846224639e59632cd186ef0a"}}
