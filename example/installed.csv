date,server,package,version
2026-09-03,test-db,openssl,3.0.14
2026-09-03,test-db,postgresql,15.7
2026-09-03,test-web,openssl,3.0.14
2026-09-03,test-web,nginx,1.26.1
2026-09-04,test-db,openssl,3.0.15
2026-09-04,test-db,postgresql,15.8
2026-09-04,test-web,openssl,3.0.15
2026-09-04,test-web,nginx,1.26.1
2026-09-05,test-db,openssl,3.0.15
2026-09-05,test-db,postgresql,15.8
2026-09-05,test-web,openssl,3.0.15
2026-09-05,test-web,nginx,1.26.1
2026-09-06,test-db,openssl,3.0.15
2026-09-06,test-db,postgresql,15.8
2026-09-06,test-web,openssl,3.0.15
2026-09-06,test-web,nginx,1.26.2
2026-09-07,test-db,openssl,3.0.15
2026-09-07,test-db,postgresql,15.8
2026-09-07,test-web,openssl,3.0.15
2026-09-07,test-web,nginx,1.26.2
2026-09-07,mail-1,openssl,3.0.14
2026-09-07,mail-2,openssl,3.0.14
2026-09-07,portal-1,openssl,3.0.14
2026-09-07,portal-2,openssl,3.0.14
2026-09-07,register,openssl,3.0.14
2026-09-07,portal-1,nginx,1.26.1
2026-09-07,portal-2,nginx,1.26.1
2026-09-07,register,postgresql,15.7
