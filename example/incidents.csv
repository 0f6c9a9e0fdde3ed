id,server,status,closed,package,version,summary
INC-311,test-db,unrelated,,,,Disk replaced
INC-317,test-web,caused_by_patch,,nginx,1.26.2,Workers crash on reload
