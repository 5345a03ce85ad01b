{
  "policy": {
    "covers": { "first_day": "2026-01-01", "last_day": "2051-05-31" },
    "monthly_benefit": 4200,
    "minimum": 420,
    "subtracts": { "public_disability": 100, "earnings": 50 },
    "exempt_increases": ["cost_of_living"]
  },
  "payments": [
    { "month": "2026-01", "amount": 4200 },
    { "month": "2026-02", "amount": 4200 },
    { "month": "2026-03", "amount": 4200 },
    { "month": "2026-04", "amount": 4200 },
    { "month": "2026-05", "amount": 4200 },
    { "month": "2026-06", "amount": 4200 },
    { "month": "2026-07", "amount": 4200 },
    { "month": "2026-08", "amount": 4200 },
    { "month": "2026-09", "amount": 4200 },
    { "month": "2026-10", "amount": 3750 },
    { "month": "2026-11", "amount": 3750 },
    { "month": "2026-12", "amount": 3750 }
  ],
  "other_income": [
    { "kind": "earnings", "covers": { "first_day": "2026-10-01", "last_day": "2026-10-31" }, "amount": 900 },
    { "kind": "earnings", "covers": { "first_day": "2026-11-01", "last_day": "2026-11-30" }, "amount": 900 },
    { "kind": "earnings", "covers": { "first_day": "2026-12-01", "last_day": "2026-12-31" }, "amount": 900 }
  ],
  "award": {
    "kind": "public_disability",
    "covers": { "first_day": "2025-11-01", "last_day": "2026-12-31" },
    "lump_sum": 25470,
    "legal_fees": 6300,
    "monthly": 1800,
    "increases": [{ "from": "2026-07", "amount": 45, "reason": "cost_of_living" }],
    "continues": true
  },
  "expected_income": [{ "kind": "earnings", "monthly": 900 }]
}
