Larkhaven Bank: results for the year ended 31 December 2026

Chief executive’s review

Larkhaven had its strongest year in a decade. Net profit was €1.2 billion (2025: €1.1 billion), on total income of €4.8 billion. Net interest income rose to €3,412 million, and trading income recovered to €303 million from €(42) million in 2025.

We held operating expenses to €2.6 billion while rebuilding our payments platform. Impairment charges climbed to €0.6 billion, mostly on commercial property.

Income statement

€ million	Year ended 31 Dec 2026	Year ended 31 Dec 2025
Net interest income	3,412	3,188
Fee income	1,096	1,021
Trading income	303	(42)
Total income	4,812	4,167
Operating expenses	(2,604)	(2,391)
Impairment charges	(538)	(310)
Tax	(421)	(368)
Net profit	1,249	1,098

Lending and funding

Mortgages grew to €61.5 billion as first-time buyers returned. Customer deposits reached €118.4 billion, or US$128.9 billion at the closing rate. Our capital ratio ended the year at 14.2%.

€ million	As at 31 Dec 2026	As at 31 Dec 2025
Mortgages	61,480	58,912
Business loans	34,275	33,140
Consumer loans	8,906	8,455
Less: loss allowance	1,318	1,102
Net loans	103,433	99,405
Customer deposits	118,362	112,047
Capital ratio	14.23%	13.87%

Outlook

With net profit of €1.25 billion behind us, we expect another year of growth. Fee income of €1,069 million gives us a base that doesn’t depend on interest rates.
