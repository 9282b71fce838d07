                                     #############|#
                            #######|##############|##########
                 ##|#######|#######|##############|#############
               ####|#######|#######|#############||#############
              #####|#######||######|#############|##############
              #####|########|######||############|##############
             ######||#######|#######|############|##############
             #######|#######|#######|############|##############
             #######|#######|#######|##########.....############
             #######|######||#######|#########.......###########
             ######...#####|########..#######.........##########
            ######.....####|#######...######...........#########
            #####......####|######.....#####...........#########
            #####......####|######.....####............####..###
            #####......####|#####......####............###....##
            #####.....#####..####......####............###....##
            .........#####....###......####............###....##
            ......########....###......####............###....##
           ###############.....##......####............###....##
           ||||###...#####.............####............###....##
           ###|||.....####.............####...........####....##
           #####.......####...........#####...........#####..###
           #####.......####...........######.........######..###
           ............####..........########.......#######..###
           ............######.......##########.....#######...###
           ............###..........#######...........##.....###
           #######..........................................####
          ###########.......######...........#######......######
        ########################################################
    ############################################################
