4 mixes in packets of 128 bytes, 1500 times a second

         mix       delay  guaranteed fewest bits   most bits     clarity  at 1% loss
        lead  56 samples           6        6.00        8.25       67 dB       20 dB
       choir  56 samples           5        5.00        5.50       62 dB       20 dB
        keys  56 samples           4        5.50        6.75       59 dB       21 dB
     drummer  56 samples           3        6.00        8.50       64 dB       21 dB

Two seconds on a radio that loses 1% of packets, and holds 2% back by up to 2 turns

Plain: 128 bytes, cushion 0, repair 0
         mix       delay    repaired   concealed     clarity
        lead  56 samples           0          86       15 dB
       choir  56 samples           0          96       15 dB
        keys  56 samples           0         100       14 dB
     drummer  56 samples           0          62       20 dB

Protected: 264 bytes, cushion 4, repair 1
         mix       delay    repaired   concealed     clarity
        lead 184 samples          33           0       67 dB
       choir 184 samples          33           0       62 dB
        keys 184 samples          33           1       36 dB
     drummer 184 samples          18           0       64 dB

The 30 seconds after a mishap, with cushion 2
   concealed     answers  mishap    
           0      1 to 2  the belt pack's clock is 100 ppm fast
           0      2 to 3  the belt pack's clock is 100 ppm slow
           2      2 to 2  the desk loses power for 15,000 turns
           1      2 to 2  the desk misses 300 turns
        1500      2 to 2  the first packet is held up by 30 turns
           0      2 to 2  a bit of one arrival's run is flipped
