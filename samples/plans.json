[
  {"id": "basic", "features": ["read"]},
  {"id": "pro", "features": ["read", "export"], "trial_days": 14, "grace_days": 7},
  {"id": "yearly", "features": ["read", "export"], "months": 12, "grace_days": 16}
]
