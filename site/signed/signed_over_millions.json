{"draft":"Results for the year ended 31 December 2026\nOffices cover 5,000m².","tags":[[58,{"concept":"Offices","basis":{"span":"year","date":"2026-12-31","currency":"count"},"scale":"ones","is_reversed":false}]],"sums":[],"notes":[],"sign_off":{"remark":{"reviewer":"Ines","text":"Seen.","at":"2027-03-01T09:00:00.000252Z"},"fingerprint":"a72ab8961b2b525900e1214c6e0c65a6778e7b00acdb0be99ae2703d52c1166a"}}
