// The seed of each dealt gutter, from number 1 to 500. People have sent links to these, so none may
// ever be changed or moved. They're the first that scripts/find_seeds.sh picked in each weather.

pub const drizzle = [
  399, 509, 669, 2049, 2318, 2615, 3021, 3241, 4486, 4495, 4783, 5823, 6115, 6750, 6950, 8002, 8434,
  8494, 8705, 8712, 8855, 10303, 10463, 11642, 12380, 12636, 13035, 13135, 13240, 13345, 15060,
  15415, 16309, 16798, 17612, 18186, 18468, 19290, 19747, 19978, 20372, 20383, 20566, 21347, 21389,
  21444, 21762, 22091, 22525, 22801, 23311, 23614, 23678, 23752, 24047, 24913, 25511, 25898, 25985,
  26146, 26810, 26853, 27331, 27361, 27629, 28237, 28356, 28855, 29255, 29276, 30243, 30461, 31083,
  31691, 31833, 31959, 32182, 32233, 32465, 32704, 33178, 33463, 34561, 34612, 34736, 35839, 36124,
  36452, 36462, 36985, 37331, 37381, 38817, 38843, 39674, 39797, 39798, 40599, 40995, 41241, 41468,
  41683, 41759, 42173, 42389, 43159, 43275, 44798, 44992, 45080, 45561, 45603, 45632, 45776, 45854,
  46188, 46535, 46622, 47257, 47635, 48532, 49006, 49063, 49640, 50589, 51135, 51615, 51957, 52544,
  54095, 54401, 54404, 56325, 56381, 57746, 57818, 58008, 58637, 58687, 59148, 59368, 59463, 59698,
  60206, 60423, 60659, 60748, 61088, 61350, 61836, 62041, 62785, 62917, 63395, 63440, 63631, 63778,
  64662, 65832, 66042, 66266, 67159, 67613, 67649, 67700, 70208, 71162, 71377, 71807, 71918, 72340,
  72541, 72683, 72715, 73398, 73399, 73426, 74033, 74310, 74905, 75126, 75291, 76585, 77511, 77582,
  77760, 78823, 79662, 80154, 80230, 81775, 82695, 82904, 83178, 83388, 83478, 83939, 84989, 85679,
  85695, 85819, 85876, 87687, 88125, 88366, 88613, 88970, 89307, 89478, 89584, 89796, 90465, 90718,
  91110, 91633, 92910, 92963, 93474, 93939, 94139, 94424, 94903, 95397, 95826, 96260, 96371, 96730,
  97949, 98052, 98287, 98577, 99152, 99251, 99660, 101224, 101599, 101601, 101653, 102076, 102129,
  102341, 102636, 102683, 102763, 103424, 104527, 106842, 106916, 106925, 106931, 106933, 107519,
  107561, 108778, 109824, 109986, 110227, 111426, 111846, 111954, 112293, 113788, 114678, 114687,
  114817, 114819, 115208, 115219, 115317, 115547, 116313, 116341, 116997, 117158, 118803, 119373,
  119425, 119594, 120249, 120704, 120820, 120934, 120966, 121279, 121930, 122664, 122943, 123048,
  123275, 123709, 123969, 123998, 124571, 124848, 125832, 126025, 126034, 126147, 126923, 126934,
  128501, 128669, 129399, 129448, 129588, 129704, 129873, 130990, 131619, 132272, 132458, 133727,
  135052, 136165, 136412, 136443, 137074, 137412, 138473, 138490, 139300, 140019, 140432, 141169,
  141208, 141216, 141684, 142328, 142380, 143124, 143777, 144603, 144744, 144764, 145772, 146082,
  146709, 147877, 148098, 149084, 149312, 150095, 150113, 150229, 150462, 150553, 150629, 151729,
  151834, 151854, 152320, 152544, 152735, 153752, 154023, 154184, 155058, 155898, 156447, 157035,
  157250, 157445, 157813, 158022, 158080, 158530, 158834, 159147, 159243, 159423, 159464, 159719,
  160911, 161164, 161895, 161931, 162792, 163207, 164421, 164456, 165084, 165470, 166618, 166819,
  167147, 167592, 168044, 168054, 168186, 168314, 168998, 169028, 169171, 169301, 169557, 169623,
  170136, 170227, 170800, 170892, 170924, 171038, 171613, 171791, 172783, 173551, 173725, 173823,
  175467, 175584, 175726, 176194, 176619, 177126, 177147, 177252, 177451, 177634, 178093, 178131,
  178462, 178486, 179374, 179550, 179560, 179645, 179875, 180413, 180636, 180639, 181746, 182268,
  182631, 183194, 183265, 183768, 183892, 184084, 184534, 184551, 184583, 185121, 185167, 185223,
  185349, 185637, 186309, 186482, 186540, 186548, 187439, 187665, 187927, 188340, 189127, 190226,
  190310, 190335, 190576, 191280, 191403, 192007, 193272, 193712, 194752, 195590, 196387, 196796,
  196916, 197316, 197467, 197814, 198140, 198691, 198913, 199392, 199683, 200174, 201278, 201980,
  202220, 202798, 202952, 203028, 203150, 203292, 203298, 203534, 203591, 204414, 204491, 204727,
  205206, 206933, 207628, 207648, 207656, 208596, 209841, 209853,
]

pub const shower = [
  1851, 2615, 2678, 2716, 2800, 6250, 6284, 6333, 6394, 7065, 7516, 7848, 8235, 9031, 9715, 10253,
  10687, 10826, 11670, 12683, 13273, 13906, 14758, 14933, 16562, 17475, 17561, 19068, 19357, 20058,
  20471, 21245, 21516, 23696, 23868, 24067, 25970, 26180, 27021, 27692, 28402, 29637, 30438, 31155,
  32912, 33327, 33604, 34282, 34396, 35100, 35316, 35578, 36452, 36755, 38068, 38119, 39135, 40175,
  40361, 40928, 41453, 41725, 41978, 43169, 43184, 43923, 44084, 44182, 44279, 44809, 46535, 47386,
  47938, 48025, 48590, 49088, 49553, 49665, 50493, 50813, 51349, 53106, 53465, 54076, 54080, 54301,
  55437, 56637, 57725, 57760, 57852, 58208, 59346, 59711, 60774, 61242, 61939, 62913, 63043, 63092,
  63433, 63476, 64014, 64814, 64841, 66309, 66962, 67040, 67410, 68125, 69518, 69686, 71198, 73044,
  73341, 75347, 76952, 77844, 79767, 80203, 80718, 80834, 81311, 81333, 81953, 82294, 82738, 83235,
  83922, 84600, 86545, 87710, 89237, 90037, 92058, 92175, 92393, 92889, 94013, 96700, 96888, 97794,
  98851, 99910, 100836, 100888, 101621, 104775, 106118, 106700, 106925, 107351, 107355, 108305,
  108311, 109808, 110683, 111762, 111843, 111910, 112428, 113310, 113714, 114958, 115097, 115547,
  115684, 115970, 115989, 116992, 117130, 117654, 117788, 118072, 118182, 118454, 119354, 120449,
  121235, 121341, 121519, 122023, 123474, 123721, 124057, 124686, 125005, 125088, 126075, 126132,
  126144, 126463, 126784, 127371, 127659, 127903, 129662, 130882, 130990, 131184, 132352, 132989,
  133008, 133330, 137689, 139647, 140417, 141341, 141411, 142082, 142131, 142712, 143568, 145732,
  146440, 146890, 147116, 147273, 147290, 148768, 149312, 149519, 151253, 151364, 151512, 152068,
  153392, 154520, 154694, 155446, 155447, 156208, 158988, 160823, 160876, 161062, 163220, 163704,
  163726, 163846, 164672, 165361, 165919, 168010, 168245, 168532, 169117, 170023, 170153, 171784,
  172945, 173045, 173175, 173530, 173747, 174519, 175405, 176660, 176758, 178729, 179574, 180913,
  180946, 181135, 181935, 182612, 183299, 184388, 184444, 184955, 185422, 185537, 185870, 186070,
  186736, 187140, 187681, 187774, 189214, 190522, 191213, 191687, 192150, 192978, 193138, 193574,
  193996, 194278, 195035, 195815, 197467, 198009, 198025, 198140, 199422, 199908, 200841, 201584,
  201880, 201975, 203363, 203534, 204414, 205457, 206930, 206990, 208035, 209787, 209804, 209831,
  211676, 213049, 213329, 213961, 214297, 214887, 215387, 216696, 218774, 220699, 221031, 223104,
  224695, 224979, 225007, 225381, 225578, 225693, 225948, 226004, 226472, 227293, 228098, 229304,
  229309, 229551, 229625, 229686, 230989, 231614, 231634, 232343, 232381, 235646, 235799, 236074,
  236587, 236722, 237656, 238179, 239288, 240923, 241246, 242748, 244156, 244514, 244516, 245352,
  247404, 247676, 247883, 248178, 249435, 249688, 250871, 251112, 252110, 253255, 253973, 254218,
  255164, 255874, 255889, 257496, 258177, 258221, 260222, 260998, 262000, 262687, 262853, 263861,
  264355, 266021, 266048, 267935, 268631, 268760, 269188, 269852, 269949, 272213, 272219, 272445,
  272633, 273887, 274214, 274952, 275659, 276343, 277179, 278672, 278799, 279402, 279941, 280302,
  280493, 280695, 281286, 281508, 281638, 282054, 282089, 283103, 283959, 284226, 285732, 288213,
  289178, 289238, 289676, 291974, 292272, 292955, 293501, 293969, 294018, 297203, 297805, 300183,
  301209, 302474, 302572, 302809, 303150, 305878, 305967, 306059, 306140, 306586, 307141, 309345,
  309598, 310177, 310237, 310974, 312523, 312556, 317108, 318160, 318616, 319224, 319997, 322446,
  322684, 323188, 323804, 324330, 324441, 324898, 325001, 325167, 326697, 327415, 328290, 328409,
  329246, 329391, 330346, 331477, 333018, 333492, 335353, 335944, 337821, 338400, 338766, 340964,
  340976, 342266, 342969, 343558, 344124, 344717, 345760, 346558, 347378, 347381, 347790, 350506,
  350996, 352620, 353102, 353913, 354221, 354592, 355056, 355190, 357419, 357689,
]

pub const downpour = [
  1962, 5496, 6343, 7205, 7499, 7968, 8054, 13622, 18739, 19122, 19472, 20865, 22002, 26109, 26573,
  27327, 27910, 30296, 30790, 30989, 39574, 44574, 45439, 46534, 46779, 47900, 48106, 52123, 56305,
  57927, 59573, 60774, 62867, 64014, 67394, 67866, 69606, 75598, 76129, 80652, 81142, 83178, 85898,
  86038, 87513, 88268, 89171, 92015, 92714, 94057, 97734, 98983, 100703, 102477, 102561, 105658,
  106381, 108541, 109652, 112685, 114879, 115144, 118401, 120695, 122384, 123606, 123676, 130254,
  132041, 132706, 134060, 134401, 135115, 141782, 143552, 145655, 147536, 147597, 151163, 156501,
  158388, 159779, 161672, 161802, 162135, 163512, 167517, 168567, 168763, 168996, 170481, 172592,
  173689, 175430, 181704, 182367, 185784, 186077, 186682, 186697, 191825, 192063, 193496, 195766,
  195816, 197439, 197561, 197916, 198886, 199570, 200263, 200459, 204036, 204617, 205010, 205033,
  205866, 207813, 211354, 212062, 213282, 214121, 214155, 216348, 218682, 219561, 223983, 224256,
  224784, 225688, 226492, 230752, 232466, 233979, 240558, 241314, 241923, 245490, 248073, 249204,
  251033, 251257, 254317, 254908, 255683, 256401, 256520, 257937, 258023, 258422, 259264, 259575,
  260490, 263244, 264643, 274460, 274532, 275302, 276575, 276807, 279531, 279639, 280156, 281878,
  283518, 284366, 285688, 286095, 286262, 290025, 291647, 292871, 297158, 299334, 299694, 299859,
  300566, 301794, 302675, 307509, 311414, 312000, 312761, 314882, 315394, 316606, 316967, 322371,
  323553, 324765, 329792, 330574, 330733, 331368, 331930, 335502, 335546, 338576, 338585, 341305,
  341376, 342680, 346961, 348279, 353218, 353560, 354943, 356874, 357218, 359714, 360211, 362523,
  363649, 365021, 368323, 368332, 373253, 373567, 382744, 383781, 385700, 387177, 393186, 393323,
  399531, 401611, 402192, 403047, 403912, 404102, 408069, 411047, 415058, 418821, 420432, 423643,
  425930, 426211, 426981, 427626, 429071, 433470, 434345, 438382, 438409, 440519, 443038, 443893,
  449953, 451453, 453661, 453909, 454312, 458114, 458732, 459873, 461004, 465331, 466894, 467629,
  470981, 471934, 472346, 474166, 477993, 479391, 481774, 486491, 486848, 487073, 491817, 495008,
  498236, 498784, 501377, 502930, 504775, 505073, 505634, 505889, 508299, 510265, 511009, 511192,
  513432, 517922, 520087, 521626, 522786, 523694, 525184, 525553, 526561, 527359, 529811, 531846,
  533675, 534553, 536197, 536261, 536401, 537867, 542297, 546287, 547392, 547622, 547890, 549194,
  552039, 553742, 554483, 556513, 557398, 557534, 559114, 559612, 560278, 563847, 565891, 568437,
  569665, 570502, 571788, 573972, 574281, 574778, 578927, 582092, 582193, 586157, 588007, 588077,
  588746, 593834, 596210, 596977, 597405, 598088, 598919, 602968, 606287, 606312, 607137, 607274,
  608300, 608864, 609679, 611127, 612125, 615340, 619027, 621488, 623898, 624405, 627173, 631519,
  632088, 641366, 642594, 643008, 644891, 647674, 647995, 650005, 652730, 653249, 654480, 657967,
  659531, 660616, 660914, 660950, 664434, 665001, 668311, 670212, 670271, 671328, 672298, 672430,
  673152, 675694, 677608, 677958, 678948, 681167, 684216, 684482, 685699, 690621, 691486, 693162,
  694184, 694356, 696165, 698631, 700154, 701736, 702800, 703554, 703620, 704305, 704744, 704980,
  705910, 707395, 707922, 708139, 709195, 710146, 711714, 712000, 715971, 717341, 721084, 724756,
  726073, 728705, 729627, 729896, 730269, 731515, 731859, 736187, 736453, 737172, 738308, 739227,
  740718, 742015, 742232, 744981, 747289, 750618, 751292, 751976, 754700, 755204, 755545, 756338,
  760244, 760559, 760779, 761960, 764710, 766104, 766565, 766848, 771895, 772253, 775480, 776147,
  776887, 777868, 779192, 782586, 791226, 795003, 796066, 798633, 798970, 802651, 802821, 804048,
  804070, 804357, 807782, 808674, 808757, 809116, 809376, 810014, 813154, 814494, 815466, 817024,
  820828, 821749, 823791, 825845, 826075, 833328, 833340, 836508, 838782, 839612, 843920, 845407,
  846127, 858946, 859008, 859057, 859167, 860459, 861872, 866185, 866918, 867224, 870662, 872349,
]
