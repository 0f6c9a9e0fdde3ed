Work list for the night of 2026-09-07
  mail-1    internal  install    openssl  3.0.14 -> 3.0.15
  test-web  test      roll back  nginx    1.26.2 -> 1.26.1

Patches
  openssl 3.0.15 advances in the group internal
    not confirmed: mail-1, mail-2
  postgresql 15.8 waits in the group residents
    not confirmed: register
  nginx 1.26.2 is withdrawn because of incident INC-317

Holds
  install openssl 3.0.15 on mail-2: its backup mail-1 has been listed for tonight
  install openssl 3.0.15 on portal-1, portal-2, register: the group internal hasn't finished with it
  install postgresql 15.8 on register: frozen for election week, through the night of 2026-09-13
