                                     ##|#########|##
                            #|#########|#########|####|######
                 ###|########|#########|#########|####|#########
               #####|########|#########|#########|####|#########
              ######|########|#########|########||####|#########
              ######|########||########|########|#####|#########
             #######||########|#######...#######|#####||########
             ########|########|######.....######|######|########
             ########||#######|#####.......#####|######|########
             #########|######...####.......#####|######||#######
             #########|#####.....###.......####...######|#######
            ##########|#####.....###.......###.....#####|#######
            ##########|####.......##.......###.....#####|#######
            #########...####.....###.......##.......####|#######
            ########.....###.....###.......###.....####...######
            ########.....###...............###.....###.....#####
            ########.....###...............###.....###.....#####
            ########.....###.......................###.....#####
           #########.....###.......................###.....#####
           #########...............................###.....#####
           #########...............................###.....#####
           #########.......................................#####
           #########.......................................#####
           .....####.......................................#####
           ..................................................###
           ................................................#####
           #############...............................#########
          ###############...####################################
        ########################################################
    ############################################################
