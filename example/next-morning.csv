date,server,package,version
2026-09-08,test-db,openssl,3.0.15
2026-09-08,test-db,postgresql,15.8
2026-09-08,test-web,openssl,3.0.15
2026-09-08,test-web,nginx,1.26.1
2026-09-08,mail-1,openssl,3.0.15
2026-09-08,mail-2,openssl,3.0.14
2026-09-08,portal-1,openssl,3.0.14
2026-09-08,portal-2,openssl,3.0.14
2026-09-08,register,openssl,3.0.14
2026-09-08,portal-1,nginx,1.26.1
2026-09-08,portal-2,nginx,1.26.1
2026-09-08,register,postgresql,15.7
