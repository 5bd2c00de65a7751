################################################################################################
####..##########################################################################################
###....###.#########################################..##########################################
##.....##...#########################.###..#########.......#####################################
##.....##...########################........#########.......######...###########################
##....####..########################.........#########.......###......#..####.....####.<########
###...####..########################..........#########...................###.###.###....#######
####..####..#########..#############...........#########...........#.......##.#...###....#######
#####..##..#########....########...............##########.........#####.....#.########....######
######.....##########....######...............############......#########......########....#####
#######....##########.....................#...############################.....#########....####
#######...###########....................###################################....########.....###
#######...###########.........#..........####################################....########.....##
#######....#####..##.......#######......######################################....########....##
###>.##................#..########......#######################################....########...##
##....##...............############.....####.......#############################....#######...##
##....####.............##############....#...#...#...#.##########################...#######...##
##....#####............###############..................#########################...#######...##
##....#####.............###############..#...#...#...#..#########################...######....##
###....####...............#############..###.......###...############......#...#....#####....###
####....##.................############...###########....############..................#.....###
####............###........###########....###########....###########.........................###
####...........#####.......###########....###########...########............###..............###
####...........#####.......##########.....############...###.................##....###.......###
####..........#######.....############..##############...#...................###..#####.......##
###....#####...#######################################......................############......##
###....#####....######################################.....................#############......##
###....######...#######################################.................################......##
####...#####....######################################...##............#############..#.......##
############...##.##################################...................#############.........###
############..##...############################........................#############........####
###########.......############################........................###############......#####
############....###############################..####.....####.......#################....######
#############..#######################################..#######.....###################..#######
################################################################################################
################################################################################################
The exit at (3, 14) is 143 steps from the entrance at (87, 5).
