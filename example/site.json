{
  "groups": [
    {"name": "test", "wait_days": 3, "servers": ["test-db", "test-web"]},
    {"name": "internal", "wait_days": 2, "servers": ["mail-1", "mail-2"]},
    {"name": "residents", "wait_days": 2, "servers": ["portal-1", "portal-2", "register"]}
  ],
  "backups": [["mail-1", "mail-2"], ["portal-1", "portal-2"]],
  "freezes": [
    {"name": "election week", "first_night": "2026-09-07", "last_night": "2026-09-13", "groups": ["residents"]}
  ],
  "patches": [
    {"package": "openssl", "version": "3.0.15"},
    {"package": "postgresql", "version": "15.8", "servers": ["test-db", "register"]},
    {"package": "nginx", "version": "1.26.2", "servers": ["test-web", "portal-1", "portal-2"]}
  ]
}
