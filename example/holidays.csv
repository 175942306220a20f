date,name
2026-12-24,Christmas Eve
2026-12-28,Winter closure
