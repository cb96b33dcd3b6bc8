{"draft":"Fees were €5m. Fees were €7m.","tags":[[10,{"concept":"Fee income","basis":{"span":"year","date":"2026-12-31","currency":"EUR"},"scale":"millions","is_reversed":false}],[27,{"concept":"Fee income","basis":{"span":"year","date":"2026-12-31","currency":"EUR"},"scale":"millions","is_reversed":false}]],"sums":[],"notes":[[{"subject":{"concept":"Fee income","basis":{"span":"year","date":"2026-12-31","currency":"EUR"}}},{"remark":{"reviewer":"Ines","text":"Seen.","at":"2027-03-01T09:00:00.000252Z"},"evidence":[{"concept":"Fee income","printed":"€5m","scale":"millions","is_reversed":false},{"concept":"Fee income","printed":"€7m","scale":"millions","is_reversed":false}]}]],"sign_off":{"remark":{"reviewer":"Ines","text":"Seen.","at":"2027-03-01T09:00:00.000252Z"},"fingerprint":"17bf62ac3fee5866190e603c647ec9f50bd0c9f3ab874d343884f531ceea2867"}}
