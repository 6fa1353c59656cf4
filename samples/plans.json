[
  {"id": "basic", "features": ["read"]},
  {"id": "pro", "features": ["read", "export"], "trial_days": 14},
  {"id": "yearly", "features": ["read", "export"], "months": 12}
]
