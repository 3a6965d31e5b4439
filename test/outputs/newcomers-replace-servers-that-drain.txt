   0.008s  server 1 has a ceiling of 2
   0.023s  server 1 accepts room 1 (priority 3) with 0 messages
   0.040s  server 1 has a ceiling of 3
   0.049s  server 1 accepts room 2 (priority 2) with 0 messages
   0.150s  server 1 has a ceiling of 2
   0.231s  server 2 has a ceiling of 1
   0.251s  server 1 starts to drain
   0.251s  server 1 has a ceiling of 0
   0.251s  server 1 pushes room 1 (priority 3) onward
   0.251s  server 1 pushes room 2 (priority 2) onward
   0.252s  server 2 has a ceiling of 3
   0.270s  server 2 accepts room 1 (priority 3) with 0 messages
   0.270s  server 2 accepts room 2 (priority 2) with 0 messages
   0.415s  server 1 leaves
   0.468s  server 2 has a ceiling of 2
   0.481s  server 3 has a ceiling of 1
   0.481s  server 3 keeps a slot for room 2 (priority 2)
   0.500s  server 2 hands back room 2 (priority 2), as step 1 of a chain
   0.506s  server 3 has a ceiling of 3
   0.513s  server 2 starts to drain
   0.513s  server 2 has a ceiling of 0
   0.513s  server 2 pushes room 1 (priority 3) onward
   0.519s  server 3 accepts room 2 (priority 2) with 0 messages
   0.529s  server 3 accepts room 1 (priority 3) with 0 messages
   0.667s  server 2 leaves
server,natural,rooms,ceiling,passed_on
3,2,2,3,0
