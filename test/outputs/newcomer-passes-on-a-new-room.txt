   0.213s  server 2 has a ceiling of 1
   0.218s  server 1 has a ceiling of 1
   0.423s  server 2 accepts room 1 (priority 2) with 0 messages
   0.423s  server 2 is full, and passes on room 2 (priority 2)
   0.439s  server 1 accepts room 2 (priority 2) with 0 messages
   0.885s  server 2 is full, and passes on room 3 (priority 2)
   0.902s  server 2 has a ceiling of 2
   0.902s  server 2 keeps a slot for room 2 (priority 2)
   0.937s  server 1 has a ceiling of 2
   0.937s  server 1 accepts room 4 (priority 1) with 0 messages
   0.937s  server 1 is full, and passes on room 3 (priority 2)
   0.937s  server 1 hands back room 2 (priority 2), as step 1 of a chain
   0.937s  server 1 keeps a slot for room 3 (priority 2)
   0.938s  server 3 is full, and passes on room 3 (priority 2)
   0.945s  server 1 accepts room 3 (priority 2) with 0 messages
   0.986s  server 2 accepts room 2 (priority 2) with 0 messages
   0.996s  server 3 has a ceiling of 1
   0.996s  server 3 accepts room 5 (priority 3) with 0 messages
server,natural,rooms,ceiling,passed_on
1,1,2,2,0
3,1,1,1,0
2,3,2,2,1
