48 x 24, defaults: 0dc36626b4372bed, 72 steps from (3, 20) to (39, 20)
48 x 24, open: 585583cbb6131066, 66 steps from (3, 21) to (46, 16)
48 x 24, tunnels: 6e2f1519b6af6473, 60 steps from (5, 20) to (34, 21)
48 x 24, pillars: 02c388678b14c37e, 70 steps from (4, 20) to (39, 19)
48 x 24, caverns: ed93e7170d59ee7e, 53 steps from (5, 19) to (38, 21)
48 x 24, eroded: 4785fe307eaf7a30, 78 steps from (1, 16) to (42, 1)
48 x 24, maze: 5c0ed1838e8de8be, 84 steps from (1, 22) to (35, 8)
48 x 24, noise: d7ba01b3d2a0cb1f, 101 steps from (1, 22) to (40, 18)
48 x 24, few chambers: 7df95b978239e95e, 35 steps from (35, 22) to (24, 2)
48 x 24, wide passages: d9afda38cd9bd594, 41 steps from (13, 20) to (43, 9)
48 x 24, rooms: 0cf343092b0515c4, 61 steps from (5, 21) to (34, 21)
48 x 24, one tunnel: 3633d0a6f8d855cd, 58 steps from (3, 7) to (46, 22)
48 x 24, no door: locked rock blocks every passage between the floor at (25, 13) and at (24, 1)
48 x 24, sealed third: caadaadb8eeda44e, 34 steps from (35, 22) to (24, 1)
48 x 24, doors: 47683df77b086f7e, 51 steps from (23, 13) to (15, 20)
48 x 24, entrance: bc50568ed255ebcf, 76 steps from (1, 22) to (39, 20)
97 x 65, defaults: 93a595f38992214a, 246 steps from (4, 1) to (93, 6)
97 x 65, open: e2908d09b0762576, 151 steps from (4, 1) to (95, 61)
97 x 65, tunnels: a5f2f53a1cb99352, 205 steps from (13, 9) to (29, 10)
97 x 65, pillars: 11a90fc07e037e3d, 209 steps from (3, 3) to (59, 58)
97 x 65, caverns: 3bcc7db379aec9ce, 158 steps from (6, 4) to (93, 63)
97 x 65, eroded: 165ff1c7e49078bb, 301 steps from (3, 3) to (27, 58)
97 x 65, maze: 4699f074b633aa7e, 271 steps from (1, 1) to (94, 63)
97 x 65, noise: 1e8f2f61871833eb, 238 steps from (2, 1) to (95, 54)
97 x 65, few chambers: 57e06f071d3b6009, 148 steps from (32, 6) to (17, 27)
97 x 65, wide passages: 3375a4cb0020bfc0, 133 steps from (7, 9) to (87, 58)
97 x 65, rooms: 6c05c28bf18e9b4b, 187 steps from (5, 3) to (29, 10)
97 x 65, one tunnel: e0275331f6ccbcc2, 156 steps from (1, 1) to (95, 63)
97 x 65, no door: locked rock blocks every passage between the floor at (49, 33) and at (4, 1)
97 x 65, sealed third: 0a622ad12f780a71, 214 steps from (39, 2) to (93, 6)
97 x 65, doors: 690c3ce5fb0d6557, 147 steps from (34, 1) to (87, 59)
97 x 65, entrance: ba8eb27c070709a5, 319 steps from (1, 63) to (93, 6)
256 x 256, defaults: ce28b0c7eb90738a, 541 steps from (252, 3) to (2, 242)
256 x 256, open: ccc36583adaab422, 499 steps from (252, 2) to (2, 251)
256 x 256, tunnels: f35209f5e6360826, 1082 steps from (250, 3) to (185, 60)
256 x 256, pillars: 348c3604ca9b4496, 739 steps from (251, 4) to (46, 230)
256 x 256, caverns: a1cbec15cd5ca069, 540 steps from (250, 5) to (4, 199)
256 x 256, eroded: c8e29279cfafbfd5, 785 steps from (252, 3) to (34, 20)
256 x 256, maze: 5eb7deb1bfd9167e, 971 steps from (249, 6) to (10, 78)
256 x 256, noise: 61587d3209cf5762, 947 steps from (253, 1) to (19, 142)
256 x 256, few chambers: c90c4ca2629d49da, 769 steps from (246, 18) to (160, 79)
256 x 256, wide passages: 92696bf04fcc5e11, 688 steps from (245, 1) to (46, 8)
256 x 256, rooms: 9d859418c7b011ba, 1085 steps from (250, 3) to (175, 75)
256 x 256, one tunnel: ab3f52abcdc9e5c5, 334 steps from (109, 65) to (254, 254)
256 x 256, no door: locked rock blocks every passage between the floor at (129, 129) and at (45, 2)
256 x 256, sealed third: cbac67082b9ac080, 415 steps from (252, 3) to (96, 252)
256 x 256, doors: 37f654b716e30c3f, 1040 steps from (250, 3) to (76, 205)
256 x 256, entrance: ca3307e509b8652a, 793 steps from (1, 254) to (250, 252)
1000 x 700, defaults: 3daf748de0540bc7, 1769 steps from (3, 697) to (996, 3)
1000 x 700, open: 837f85a98f41d6ac, 1689 steps from (3, 697) to (996, 1)
1000 x 700, tunnels: 2db6f5e5465615f5, 3909 steps from (6, 697) to (993, 57)
1000 x 700, pillars: 8b0ee2f0af53b8d1, 2571 steps from (9, 698) to (825, 3)
1000 x 700, caverns: 210d03dc9e35fdc6, 1736 steps from (6, 691) to (908, 9)
1000 x 700, eroded: 7c8cb9c904d3f81a, 4777 steps from (1, 698) to (946, 684)
1000 x 700, maze: daf299c472706709, 4670 steps from (3, 692) to (701, 30)
1000 x 700, noise: 5748220362e6f7c9, 2988 steps from (1, 698) to (958, 637)
1000 x 700, few chambers: 7edc579714e2fcc8, 4514 steps from (3, 697) to (428, 658)
1000 x 700, wide passages: d4e5f6877d020886, 2441 steps from (19, 697) to (947, 310)
1000 x 700, rooms: 59e7e99fb14bbdd0, 4582 steps from (3, 697) to (981, 11)
1000 x 700, one tunnel: 1af1ef8a441c7f91, 958 steps from (359, 399) to (998, 698)
1000 x 700, no door: locked rock blocks every passage between the floor at (501, 351) and at (48, 1)
1000 x 700, sealed third: 865df95fb6340e70, 1459 steps from (337, 695) to (996, 3)
1000 x 700, doors: f28508508398b5f4, 5629 steps from (336, 693) to (4, 168)
1000 x 700, entrance: 44f80edf8b950a7c, 2470 steps from (1, 698) to (997, 680)
40 x 12000, defaults: b62a1c530887e415, 16451 steps from (29, 11997) to (27, 34)
40 x 12000, open: 11f3e9206fec42dd, 12863 steps from (35, 11996) to (3, 3)
40 x 12000, tunnels: d127246b3e317689, 18877 steps from (17, 11997) to (32, 7)
40 x 12000, pillars: a4923c13cd801629, 18287 steps from (29, 11996) to (20, 32)
40 x 12000, caverns: 99b8385438e73894, 15587 steps from (26, 11995) to (31, 1)
40 x 12000, eroded: b216a70ffc39edc4, 20600 steps from (38, 11998) to (1, 11)
40 x 12000, maze: bf9e69d08de80bdd, 20759 steps from (38, 11998) to (4, 1)
40 x 12000, noise: 05cfe3c68edd899e, 21015 steps from (38, 11998) to (36, 1)
40 x 12000, few chambers: 9d40f4b5ca96c5f1, 16855 steps from (17, 11998) to (36, 42)
40 x 12000, wide passages: a9b3490be00b2c2f, 15911 steps from (18, 11994) to (29, 2)
40 x 12000, rooms: 8e4617d01e7f35f2, 18999 steps from (17, 11998) to (32, 2)
40 x 12000, one tunnel: 1a605fd537aa2aed, 14054 steps from (38, 11998) to (1, 1)
40 x 12000, no door: locked rock blocks every passage between the floor at (21, 6001) and at (24, 3516)
40 x 12000, sealed third: eb197c04b606ce0b, 15799 steps from (29, 11997) to (15, 20)
40 x 12000, doors: 89a0e50c0a9dc87b, 31449 steps from (17, 11998) to (10, 11990)
40 x 12000, entrance: 5204b5aa930ca2cf, 29819 steps from (1, 11998) to (26, 11996)
9000 x 30, defaults: 2c2735b24c38d64f, 11972 steps from (10, 26) to (8997, 25)
9000 x 30, open: 83e6dd46505423c9, 9611 steps from (7, 27) to (8993, 2)
9000 x 30, tunnels: b7c60d518be2dd9e, 13039 steps from (10, 26) to (8996, 25)
9000 x 30, pillars: 59237350de09180c, 12963 steps from (10, 25) to (8985, 3)
9000 x 30, caverns: 2105a03005300dd8, 11291 steps from (10, 21) to (8996, 26)
9000 x 30, eroded: b520a62f70b93a1e, 14384 steps from (12, 28) to (8998, 22)
9000 x 30, maze: 9003ff8f01a503af, 14986 steps from (2, 27) to (8990, 3)
9000 x 30, noise: e2693629931e1985, 17031 steps from (2, 26) to (8998, 3)
9000 x 30, few chambers: 535a98834c3b97ed, 11600 steps from (10, 26) to (8995, 5)
9000 x 30, wide passages: 600f05fa19a570b9, 11003 steps from (14, 26) to (8994, 5)
9000 x 30, rooms: 9ef7ec2458a0bf65, 13173 steps from (10, 26) to (8996, 25)
9000 x 30, one tunnel: b590a2eb46c0d620, 10516 steps from (3, 3) to (8998, 28)
9000 x 30, no door: locked rock blocks every passage between the floor at (4501, 16) and at (7290, 1)
9000 x 30, sealed third: 047bb91cf903907d, 8016 steps from (3004, 26) to (8997, 25)
9000 x 30, doors: 84fb07db9e6e9aba, 8756 steps from (3005, 20) to (8991, 14)
9000 x 30, entrance: 794f2b00cb71d4c2, 11987 steps from (1, 28) to (8997, 25)
