   0.016s  server 1 has a ceiling of 1
   0.023s  server 1 has a ceiling of 2
   0.023s  server 2 has a ceiling of 1
   0.023s  server 2 accepts room 1 (priority 1) with 0 messages
   0.034s  server 2 has a ceiling of 2
   0.034s  server 2 accepts room 3 (priority 2) with 0 messages
   0.034s  server 1 accepts room 2 (priority 1) with 0 messages
   0.134s  server 2 has a ceiling of 1
   0.134s  server 2 pushes room 3 (priority 2) onward
   0.142s  server 3 is full, and passes on room 3 (priority 2)
   0.147s  server 3 has a ceiling of 1
   0.147s  server 3 keeps a slot for room 2 (priority 1)
   0.152s  server 1 accepts room 3 (priority 2) with 0 messages
   0.153s  server 1 hands back room 2 (priority 1), as step 1 of a chain
   0.164s  server 3 accepts room 2 (priority 1) with 0 messages
server,natural,rooms,ceiling,passed_on
1,0,1,2,0
2,2,1,1,1
3,1,1,1,1
