{
  "title": "Ripples Down the Fjord",
  "cell_size": 20,
  "duration": 220,
  "frames": 275,
  "arrival_height": 0.1,
  "splashes": [
    {"column": 29, "row": 60, "time": 2, "volume": 70000, "period": 11},
    {"column": 25, "row": 74, "time": 110, "volume": 130000, "period": 13}
  ],
  "markers": [
    {"name": "Kayak cove", "column": 77, "row": 17},
    {"name": "Tour boat", "column": 116, "row": 52},
    {"name": "Sandvika pier", "column": 160, "row": 94},
    {"name": "Sea buoy", "column": 206, "row": 50},
    {"name": "Blåvatn lake", "column": 62, "row": 101}
  ],
  "depths": {"1": 16, "2": 24, "3": 34, "4": 45, "5": 58, "6": 72, "7": 87, "8": 103, "9": 120, "~": 120},
  "map": [
    "#########################################################################################################################################################################################################################~~~~~~~~~~~~~~~~~~~~~~~",
    "#########################################################################################################################################################################################################################~~~~~~~~~~~~~~~~~~~~~~~",
    "########################################################################################################################################################################################################################9~~~~~~~~~~~~~~~~~~~~~~~",
    "#######################################################################################################################################################################################################################99~~~~~~~~~~~~~~~~~~~~~~~",
    "#######################################################################################################################################################################################################################99~~~~~~~~~~~~~~~~~~~~~~~",
    "######################################################################################################################################################################################################################999~~~~~~~~~~~~~~~~~~~~~~~",
    "######################################################################################################################################################################################################################999~~~~~~~~~~~~~~~~~~~~~~~",
    "#########################################################################4444444444##################################################################################################################################99999~~~~~~~~~~~~~~~~~~~~~~",
    "#######################################################################455555555555544###############################################################################################################################99999~~~~~~~~~~~~~~~~~~~~~~",
    "#####################################################################455555566666555554#############################################################################################################################999999~~~~~~~~~~~~~~~~~~~~~~",
    "###################################################################445556666666666666554############################################################################################################################999999~~~~~~~~~~~~~~~~~~~~~~",
    "##################################################################45556666667777777666554##########################################################################################################################9999999~~~~~~~~~~~~~~~~~~~~~~",
    "#################################################################4555666677777777777766554#########################################################################################################################9999999~~~~~~~~~~~~~~~~~~~~~~",
    "###############################################################4455666677778888888877766554#######################################################################################################################89999999~~~~~~~~~~~~~~~~~~~~~~",
    "##############################################################445566677778888888888877666554######################################################################################################################89999999~~~~~~~~~~~~~~~~~~~~~~",
    "##############################################################455666777888899999998887766554#####################################################################################################################8999999999~~~~~~~~~~~~~~~~~~~~~",
    "#############################################################45566677788899999999998887766554###################################################################################################################88999999999~~~~~~~~~~~~~~~~~~~~~",
    "############################################################455666777888999999999999888776655###################################################################################################################88999999999~~~~~~~~~~~~~~~~~~~~~",
    "###########################################################45556677788899999999999999887766554#################################################################################################################888999999999~~~~~~~~~~~~~~~~~~~~~",
    "##########################################################455566677788999999999999999988776654################################################################################################################7889999999999~~~~~~~~~~~~~~~~~~~~~",
    "#########################################################4555666777888999999999999999988776655###############################################################################################################77889999999999~~~~~~~~~~~~~~~~~~~~~",
    "#######################################################4455556667778899999999999999999988766554#############################################################################################################778889999999999~~~~~~~~~~~~~~~~~~~~~",
    "#####################################################445555566667788899999999999999999988776554#############################################################################################################778899999999999~~~~~~~~~~~~~~~~~~~~~",
    "##########################################44444444445555556666677788899999999999999999988776554############################################################################################################7788899999999999~~~~~~~~~~~~~~~~~~~~~",
    "###################################4444555555555555555566666666777889999999999999999999887765544#########################################################################################################667788999999999999~~~~~~~~~~~~~~~~~~~~~",
    "###############################444555555555555555555666666666777778899999999999999999998877665544#################444444444#############################################################################5677888999999999999~~~~~~~~~~~~~~~~~~~~~",
    "##########################44445555555666666666666666666667777777788899999999999999999998877665555444##########4445555555555555555544444444444444444444#################################################56677889999999999999~~~~~~~~~~~~~~~~~~~~~",
    "#####################4444555555556666666666666666666777777777777888899999999999999999988777666555555554444445555555566665555555555555555555555555555555444############################################556778899999999999999~~~~~~~~~~~~~~~~~~~~~",
    "###############**44555555555556666667777777777777777777777777788888899999999999999999988777666666555555555555556666666666666666666666655555555666665555555555544444444###############################5567788999999999999999~~~~~~~~~~~~~~~~~~~~~",
    "#########*********5555555666666667777777777777777778888888888888889999999999999999999888777766666666666666666666667777777777777776666666666666666666666555555555555555444444444#####################45667788999999999999999~~~~~~~~~~~~~~~~~~~~~",
    "######************6666666666667777778888888888888888888888888889999999999999999999999888777777777776666666666777777777777777777777777776667777777776666666666666555555555555555544################4456677889999999999999999~~~~~~~~~~~~~~~~~~~~~",
    "####**************666666667777777888888888888888888888888999999999999999999999999999888887777777777777777777777788888888888888888887777777777777777777777666666666665555555555555544############445556778899999999999999999~~~~~~~~~~~~~~~~~~~~~",
    "##****************777777777777888888899999999999999999999999999999999999999999999999888888888888888887777888888888888889999999998888888888888888887777777777777666666666666666655555444444444444555567788999999999999999999~~~~~~~~~~~~~~~~~~~~~",
    "******************777777778888888999999999999999999999999999999999999999999999999999988888888888888888888888899999999999999999999999888888888888888888888887777777766666666666666555555555555555556667889999999999999999999~~~~~~~~~~~~~~~~~~~~~",
    "******************888888888888999999999999999999999999999999999999999999999999999999999999999999999999999999999999999999999999999999999999999999888888888888888777777777777777666666655555555555666778899999999999999999999~~~~~~~~~~~~~~~~~~~~~",
    "******************888888899999999999999999999999999999999999999999999999999999999999999999999999999999999999999999999999999999999999999999888888888888899999888888877777777777777766666666666666667788999999999999999999999~~~~~~~~~~~~~~~~~~~~~",
    "*******************99999999999999999999999999999999999999999999999999999999999999999999888999999999999999999999999999999999999999999999988887777777788888899999888888888888887777777777766666667777889999999999999999999999~~~~~~~~~~~~~~~~~~~~~",
    "*******************99999999999999999999999999999999999999999999999999999999999999888888888888888999999999999999999999999999999999999998887777766667777777888999999999988888888888887777777777777788899999999999999999999999~~~~~~~~~~~~~~~~~~~~~",
    "********************9999999999999999999999999999999999999999999999999999999999888888888888888888888999999999999999999999999999999998888777766666666666777788889999999999999998888888888888777888889999999999999999999999999~~~~~~~~~~~~~~~~~~~~~",
    "********************9999999999999999999999999999999999999999999999999999999888888888887777788888888888999999999999999999999999999888777766665555555566667777888999999999999999999999998888888889999999999999999999999999999~~~~~~~~~~~~~~~~~~~~~",
    "********************9999999999999999999999999999999999999999999999999999998888888777777777777777888888899999999999999999999999998877766666555444445555566677788999999999999999999999999999999999999999999999999999999999999~~~~~~~~~~~~~~~~~~~~~",
    "********************9999999999999999999999999999999999999999999999999999888888777777766666667777777888888999999999999999999999988777666555544444444445556666778899999999999999999999999999999999999999999999999999999999999~~~~~~~~~~~~~~~~~~~~~",
    "********************9999999999999999999999999999999999999999999999999998888887777666666666666666777788888899999999999999999999887766655554443333333344455566777889999999999999999999999999999999999999999999999999999999999~~~~~~~~~~~~~~~~~~~~~",
    "********************9999999999999999999999999999999999999999999999999988888777766665555555555566667777888889999999999999999998877666555444333333223334445556677888999999999999999999999999999999999999999999999999999999999~~~~~~~~~~~~~~~~~~~~~",
    "********************99999999999999999999999999999999999999999999999998888877766665555554445555556666777888889999999999999999888776655544333322#####233444556677788999999999999999999999999999999999999999999999999999999999~~~~~~~~~~~~~~~~~~~~~",
    "********************99999999999999999999999999999999999999999999999988888777666555444444444444455566677788888999999999999998887766555443332#########23334455667778899999999999999999999999999999999999999999999999999999999~~~~~~~~~~~~~~~~~~~~~",
    "********************9999999999999999999999999999999999999999999999988888777665554444433333334444455566777888889999999999998887766655443332############334455666778899999999999999999999999999999999999999999999999999999999~~~~~~~~~~~~~~~~~~~~~",
    "*********************99999999999999999999999999999999999999999999998888777665554443333333333333444555667778888999999999999888776665544332##############33445566778889999999999999999999999999999999999999999999999999999999~~~~~~~~~~~~~~~~~~~~~",
    "*********************9999999999999999999999999999999999999999999998888777665554443333332223333334445556677788889999999999988777665554332###############33445566777889999999999999999999999999999999999999999999999999999999~~~~~~~~~~~~~~~~~~~~~",
    "**********************999999999999999999999999999999999999999999998888776665544433332222222223333444556667788889999999999988777666544332###############2344555667788899999999999999999999999999999999999999999999999999999~~~~~~~~~~~~~~~~~~~~~~",
    "**********************999999999999999999999999999999999999999999998887776655444333322222222222333344455667778889999999999988777666544332###############2334455667778899999999999999999999999999999999999999999999999999999~~~~~~~~~~~~~~~~~~~~~~",
    "**********************999999999999999999999999999999999999999999988887776655443333222222222222233334455667778888999999999988777666554433################334455667778899999999999999999999999999999999999999999999999999999~~~~~~~~~~~~~~~~~~~~~~",
    "***********************99999999999999999999999999999999999999999988887766555443332222222222222223334455566778888999999999988877766554433###############2334456667788899999999999999999999999999999999999999999999999999999~~~~~~~~~~~~~~~~~~~~~~",
    "***********************999999999999999999999999999999999999999999888877665544433322222222222222233344455667788889999999999988777665554432##############2334556667788999999999999999999999999999999999999999999999999999999~~~~~~~~~~~~~~~~~~~~~~",
    "***********************9999999999999999999999999999999999999999998888776655444333222222222222222333444556677888899999999999888776665544332#############3344556677788999999999999999999999999999999999999999999999999999999~~~~~~~~~~~~~~~~~~~~~~",
    "***********************99999999999999999999999999999999999999999988887766554443332222222222222223334445566778888999999999999887776665544332##########233344556677889999999999999999999999999999999999999999999999999999999~~~~~~~~~~~~~~~~~~~~~~",
    "***********************9999999999999999999999999999999999999999998888776655544333222222222222222333445556677888899999999999988877766554443332#####223333445566778889999999999999999999999999999999999999999999999999999999~~~~~~~~~~~~~~~~~~~~~~",
    "***********************99999999999999999999999999999999999999999988887776655443333222222222222233334455667778888999999999999988777766555443333333333334445556678889999999999999999999999999999999999999999999999999999999~~~~~~~~~~~~~~~~~~~~~~~",
    "***********************99999999999999999999999999999999999999999998887776655444333322222222222333344455667778889999999999999988877766655544433333334444555566778899999999999999999999999999999999999999999999999999999999~~~~~~~~~~~~~~~~~~~~~~~",
    "***********************99999999999999999999999999999999999999999998888776665544433332222222223333444556667788889999999999999998887776666554444444444455556667788999999999999999999999999999999999999999999999999999999999~~~~~~~~~~~~~~~~~~~~~~~",
    "************************9999999999999999999999999999999999999999998888777665554443333332223333334445556677788889999999999999999888777766655554444455555666777889999999999999999999999999999999999999999999999999999999999~~~~~~~~~~~~~~~~~~~~~~~",
    "************************9999999999999999999999999999999999999999999888877766555444333333333333344455566777888899999999999999999988877777666555555555666677788899999999999999999999999999999999999999999999999999999999999~~~~~~~~~~~~~~~~~~~~~~~",
    "************************9999999999999999999999999999999999999999999888887776655544444333333344444555667778888899999999999999999998888877776666666666677777888999999999999999999999999999999999999999999999999999999999999~~~~~~~~~~~~~~~~~~~~~~~",
    "************************999999999999999999999999999999999999999999998888877766655544444444444445556667778888899999999999999999999998888877777666667777788889999999999999999999999999999999999999999999999999999999999999~~~~~~~~~~~~~~~~~~~~~~~~",
    "************************999999999999999999999999999999999999999999999888887776666555554444444455556667778888999999999999999999999999998888887777777788888999999999999999999999999999999999999999999999999999999999999999~~~~~~~~~~~~~~~~~~~~~~~~",
    "***********************9999999999999999999999999999999999999999999999988888777766665555554455555566667778889999999999999999999999999999999888888888888999999999999999999999999999999999999999999999999999999999999999999~~~~~~~~~~~~~~~~~~~~~~~~",
    "***********************9999999999999999999999999999999999999999999999998888877776666555555555555566666777888999999999999999999999999999999999988888999999999999999999999999999999999999999999999999999999999999999999999~~~~~~~~~~~~~~~~~~~~~~~~",
    "***********************9999999999999999999999999999999999999999999999999888877776666555555555555566666677788899999999999999999999999999999999999999999999999999999999999999999999999999999999999999999999999999999999999~~~~~~~~~~~~~~~~~~~~~~~~",
    "***********************9999999999999999999999999999999999999999999999998888777766666555555555555555666667778889999999999999999999999999999999999999999999999999999999999999999999999999999999999999999999999999999999999~~~~~~~~~~~~~~~~~~~~~~~~",
    "***********************9999999999999999999999999999999999999999999999988877777666665555555555555555556666777888889999999999999999999999999999999999999999999999999999999999999999999999999999999999999999999999999999999~~~~~~~~~~~~~~~~~~~~~~~~",
    "***********************999999999999999999999999999999999999999999999888877776666655555555555555555555566667777788888999999999999999999999999999999999999999999999999999999999999999999999999999999999999999999999999999~~~~~~~~~~~~~~~~~~~~~~~~~",
    "***********************999999999999999999999999999999999999999999988887777666665555555555555555555555555666667777788889999999999999999888888888888888888888888888888888888888888888888899999999999999999999999999999999~~~~~~~~~~~~~~~~~~~~~~~~~",
    "***********************999999999999999999999999999999999999999998888777766666555555444444444444444444555556666667777888889999999988888888888888888888888888888888888888888888888888888888888999999999999999999999999999~~~~~~~~~~~~~~~~~~~~~~~~~",
    "***********************999999999999999999999999999999999999999888877776666655554444444444444########4444555555666677778888888888888888888888888888888888888888888888888888888888888888888888888999999999999999999999999~~~~~~~~~~~~~~~~~~~~~~~~~",
    "************************9999999999999999999999999999999999998888777766666555544#########################444555556666777777778888888888888888888888888888888888888888888888888888888888888888888889999999999999999999999~~~~~~~~~~~~~~~~~~~~~~~~~",
    "***********************99999999999999999999999999999999988888877776666655554################################44555566666777777777778888888888888888888888888888888888888888888888888888888888888888899999999999999999999~~~~~~~~~~~~~~~~~~~~~~~~~",
    "***********************999999999999999999999999999998888888777776666655554#####################################44555566666666667777777777777777777777777777777777777777777777777777778888888888888888999999999999999999~~~~~~~~~~~~~~~~~~~~~~~~~",
    "***********************99999999999999999999999998888888777777666666555544########################################445555555666666666666777777777777777777777777777777777777777777777777777788888888888999999999999999999~~~~~~~~~~~~~~~~~~~~~~~~~",
    "**********************9999999999999999999999998888887777776666665555544############################################444555555555556666666666677777777777777777777777777777777777777777777777778888888889999999999999999~~~~~~~~~~~~~~~~~~~~~~~~~~",
    "**********************99999999999999999999998888877777766666555555544#################################################444444555555555555556666666666666666666666666666666666666666667777777777788888888999999999999999~~~~~~~~~~~~~~~~~~~~~~~~~~",
    "*********************9999999999999999999998888777777666665555555444######################################################444444444444555555556666666666666666666666666666666666666666666777777778888888999999999999999~~~~~~~~~~~~~~~~~~~~~~~~~~",
    "*********************9999999999999999999888877777666665555554444###########################################################3444444444444445555555555555555555555555555555555555666666666666777777888888899999999999999~~~~~~~~~~~~~~~~~~~~~~~~~~",
    "*********************99999999999999998888877777666665555444##################################################################33333334444444455555555555555555555555555555555555555555666666677777788888899999999999999~~~~~~~~~~~~~~~~~~~~~~~~~~",
    "*********************99999999999888888877777666666555544#######################################################################333333333444444455555555555555555555555555555555555555556666666777778888889999999999999~~~~~~~~~~~~~~~~~~~~~~~~~~",
    "*********************999999888888887777776666666555544###########################################################################3333333333444444444444444444444444444444444444455555555566666677777888889999999999999~~~~~~~~~~~~~~~~~~~~~~~~~~",
    "*********************9998888888777777766666665555544##############################################################################233333333334444444444444444444444444444444444444455555556666677777888889999999999999~~~~~~~~~~~~~~~~~~~~~~~~~~",
    "*********************98888877777776666666655555544#################################################################################22333333333344444444444444444444444444444444444444555555666667777788889999999999999~~~~~~~~~~~~~~~~~~~~~~~~~~",
    "*********************888877777766666655555555544####################################################################################2223333333333344443333333333333333344444444444444445555566667777788889999999999999~~~~~~~~~~~~~~~~~~~~~~~~~~",
    "*********************8777777666666555555555444######################################################################################2222233333333333333333333333333333333333334444444444555556666777788888999999999999~~~~~~~~~~~~~~~~~~~~~~~~~~",
    "********************77777666666555555444444##########################################################################################222222233333333333333333333333333333333333334444444555556666777788888999999999999~~~~~~~~~~~~~~~~~~~~~~~~~~",
    "********************7776666655555444#################################################################################################222222222233333333333333333333333333333333333444444455556666777788888999999999999~~~~~~~~~~~~~~~~~~~~~~~~~~",
    "*******************76666665555544####################################################################################################222222222223333333333333333333333333333333333344444455555666777788888999999999999~~~~~~~~~~~~~~~~~~~~~~~~~~",
    "*******************66666555554########################################################################################################22222222222233333333333333333333333333333333344444455555666677788888999999999999~~~~~~~~~~~~~~~~~~~~~~~~~~",
    "******************6655555554##########################################################################################################22222222222223333333333333333333333333333333333444445555666677788888999999999999~~~~~~~~~~~~~~~~~~~~~~~~~~",
    "******************55555544#############################################################################################################2222222222222233333333333333333333333333333333334444555666677788888999999999999~~~~~~~~~~~~~~~~~~~~~~~~~~",
    "******************555544##################################11#############################################################################22222222222222233333333333333333322333333333333444455566677788888999999999999~~~~~~~~~~~~~~~~~~~~~~~~~~",
    "******************4444#################################111111111111#######################################################################2222222222222222233333333333222222222222333333334445556677778888999999999999~~~~~~~~~~~~~~~~~~~~~~~~~~",
    "#*********###########################################111111211111111111111#################################################################122222222222222222233322222222222222222222333333444555666778888999999999999~~~~~~~~~~~~~~~~~~~~~~~~~~",
    "##################################################11111122222222222111111111###############################################################111222222222222222222222222222222222222222223333344455566678888999999999999~~~~~~~~~~~~~~~~~~~~~~~~~~",
    "#################################################11111222222333322222221111111###############################################################1111122222222222222222222222222222222222222233334444555677888999999999999~~~~~~~~~~~~~~~~~~~~~~~~~~",
    "################################################1111122222333333332222222111111###############################################################111111122222222222222222222222222222222222223333344455567788999999999999~~~~~~~~~~~~~~~~~~~~~~~~~~",
    "################################################1111222223333333333222222111111###################################################################11111122222222222222222222211111#####2222233334445566788999999999999~~~~~~~~~~~~~~~~~~~~~~~~~~",
    "################################################111122222333333333322222111111#######################################################################1111112222222222221111111###############2333344556778899999999999~~~~~~~~~~~~~~~~~~~~~~~~~~",
    "################################################111122222233333332222211111111#########################################################################111111111111111111111#####################334456677889999999999~~~~~~~~~~~~~~~~~~~~~~~~~~",
    "#################################################111112222222222222211111111###############################################################################1111111111111###########################3455677889999999999~~~~~~~~~~~~~~~~~~~~~~~~~~",
    "#################################################11111111222222222111111############################################################################################################################345667788999999999~~~~~~~~~~~~~~~~~~~~~~~~~~",
    "###################################################11111111111111111#################################################################################################################################44566788899999999~~~~~~~~~~~~~~~~~~~~~~~~~~",
    "######################################################111111111111#####################################################################################################################################556778899999999~~~~~~~~~~~~~~~~~~~~~~~~~~",
    "########################################################################################################################################################################################################56678889999999~~~~~~~~~~~~~~~~~~~~~~~~~~",
    "#########################################################################################################################################################################################################5677889999999~~~~~~~~~~~~~~~~~~~~~~~~~~",
    "##########################################################################################################################################################################################################667889999999~~~~~~~~~~~~~~~~~~~~~~~~~~",
    "###########################################################################################################################################################################################################67788999999~~~~~~~~~~~~~~~~~~~~~~~~~~"
  ]
}
