fn dates(text: Str) -> List<Text> { dates_in(text).map(date => "{date}") }

expect dates("31 Dec 2026, June 30, 2025, 2024-02-29 and Q3 2023")
  == ["2026-12-31", "2025-06-30", "2024-02-29", "2023-09-30"]

expect dates("Q1 2026, Q2 2026, H1 2026, 9M 2026, Q4 2026, H2 2026")
  == ["2026-03-31", "2026-06-30", "2026-06-30", "2026-09-30", "2026-12-31", "2026-12-31"]

expect dates("31 June 2026, or 2026") == []
expect span_in("Half-year") == :six_months and span_in("Headquarters") is none
expect scale_in("€m") == :millions and scale_in("£’000") == :thousands
expect scale_in("Appendix B") is none
expect sign_in("US$ million")?.currency == "USD"
expect sign_in("EUROPE, BY INDUSTRY") is none
