{"draft":"Results for the year ended 31 December 2026\nIncome was €9m. Fees were €5m. The loss was (€7m).","tags":[[55,{"concept":"Income","basis":{"span":"year","date":"2026-12-31","currency":"EUR"},"scale":"millions","is_reversed":false}],[72,{"concept":"Fees","basis":{"span":"year","date":"2026-12-31","currency":"EUR"},"scale":"millions","is_reversed":false}],[92,{"concept":"Loss","basis":{"span":"year","date":"2026-12-31","currency":"EUR"},"scale":"millions","is_reversed":false}]],"sums":[{"total":"Income","parts":[{"concept":"Fees","is_subtracted":false}]}],"notes":[[{"subject":{"concept":"Income","basis":{"span":"year","date":"2026-12-31","currency":"EUR"}},"sum":{"total":"Income","parts":[{"concept":"Fees","is_subtracted":false}]}},{"remark":{"reviewer":"Ines","text":"Seen.","at":"2027-03-01T09:00:00.000252Z"},"evidence":[{"concept":"Fees","printed":"€5m","scale":"millions","is_reversed":false,"reading":{"steps":"5","half_step":"500000000000000000000"}},{"concept":"Income","printed":"€9m","scale":"millions","is_reversed":false,"reading":{"steps":"9","half_step":"500000000000000000000"}}]}]],"sign_off":{"remark":{"reviewer":"Ines","text":"Seen.","at":"2027-03-01T09:00:00.000252Z"},"fingerprint":"1c814e715e11a1ee2a4fb6255b3657882a9af2cbc4e071dd370f6c38a51b59c8","facts_fingerprint":"82f19f01e1f00b1919266d65f849e6f40a79d48274c2feb16cdc3efe12409273"}}
