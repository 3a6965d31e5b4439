   0.002s  server 1 has a ceiling of 2
   0.002s  server 1 accepts room 1 (priority 1) with 0 messages
 302.002s  server 1 has a ceiling of 1
 302.005s  server 2 has a ceiling of 1
 367.004s  server 2 has a ceiling of 2
 367.004s  server 1 starts to drain
 367.004s  server 1 has a ceiling of 0
 367.004s  server 1 pushes room 1 (priority 1) onward
 367.005s  server 2 accepts room 1 (priority 1) with 365 messages
 367.014s  server 1 leaves
1226.002s  server 2 has a ceiling of 1
1226.005s  server 3 has a ceiling of 1
1305.004s  server 3 has a ceiling of 2
1305.004s  server 2 starts to drain
1305.004s  server 2 has a ceiling of 0
1305.004s  server 2 pushes room 1 (priority 1) onward
1305.005s  server 3 accepts room 1 (priority 1) with 1,301 messages
1305.014s  server 2 leaves
2582.002s  server 3 has a ceiling of 1
2582.005s  server 4 has a ceiling of 1
2582.005s  server 4 keeps a slot for room 1 (priority 1)
2582.006s  server 3 hands back room 1 (priority 1), as step 1 of a chain
2582.007s  server 4 accepts room 1 (priority 1) with 2,577 messages
2724.004s  server 4 has a ceiling of 2
2724.004s  server 3 starts to drain
2724.004s  server 3 has a ceiling of 0
2724.014s  server 3 leaves
server,natural,rooms,ceiling,passed_on
4,1,1,2,0
