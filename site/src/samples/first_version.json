{"seed":12,"rock":[[5201,0],[2,20000],[413,0],[6,20000],[409,0],[10,20000],[405,0],[12,20000],[404,0],[12,20000],[403,0],[14,20000],[401,0],[16,20000],[399,0],[17,20000],[398,0],[19,20000],[396,0],[8,20000],[1,19424],[1,17504],[1,16160],[1,13760],[1,16976],[1,19232],[7,20000],[394,0],[8,20000],[1,1790],[7,0],[6,20000],[392,0],[9,20000],[1,14540],[8,0],[1,18284],[6,20000],[389,0],[11,20000],[1,10190],[8,0],[1,16952],[6,20000],[388,0],[11,20000],[1,17168],[9,0],[7,20000],[387,0],[13,20000],[1,12344],[7,0],[1,8864],[8,20000],[385,0],[14,20000],[1,16010],[7,0],[1,10340],[5,20000],[1,0],[1,19952],[1,20000],[385,0],[15,20000],[1,3944],[7,0],[1,19568],[3,20000],[3,0],[1,19946],[1,20000],[383,0],[16,20000],[1,3644],[7,0],[1,15896],[2,20000],[1,11504],[3,0],[1,19706],[1,20000],[382,0],[17,20000],[1,13664],[7,0],[1,19532],[2,20000],[1,11500],[4,0],[1,19988],[1,20000],[380,0],[19,20000],[1,8222],[5,0],[1,11552],[2,20000],[1,19334],[5,0],[1,19988],[1,20000],[378,0],[1,20000],[1,19736],[1,19754],[1,14600],[18,20000],[1,16490],[1,8890],[1,5630],[1,8956],[1,14708],[4,20000],[1,13952],[4,0],[1,18200],[2,20000],[376,0],[1,19784],[1,19322],[4,0],[1,9200],[25,20000],[1,13196],[4,0],[1,17300],[2,20000],[375,0],[1,19568],[7,0],[1,8522],[24,20000],[1,17000],[4,0],[1,5364],[3,20000],[383,0],[25,20000],[1,18368],[4,0],[4,20000],[371,0],[1,20000],[1,10186],[9,0],[1,7092],[25,20000],[3,0],[1,13700],[4,20000],[371,0],[1,20000],[1,6500],[10,0],[25,20000],[1,16592],[1,0],[1,12382],[6,20000],[369,0],[1,20000],[1,11900],[11,0],[1,16954],[25,20000],[1,19118],[7,20000],[368,0],[1,20000],[1,17300],[13,0],[34,20000],[367,0],[1,20000],[1,17300],[13,0],[35,20000],[365,0],[2,20000],[1,18200],[13,0],[1,1676],[34,20000],[364,0],[3,20000],[1,19100],[13,0],[1,1130],[35,20000],[363,0],[3,20000],[1,3352],[13,0],[1,5494],[36,20000],[361,0],[4,20000],[1,4700],[13,0],[1,16148],[36,20000],[361,0],[4,20000],[1,9200],[13,0],[1,15584],[37,20000],[359,0],[6,20000],[12,0],[1,2378],[40,20000],[356,0],[8,20000],[10,0],[1,620],[42,20000],[355,0],[9,20000],[1,9100],[1,4982],[5,0],[1,19172],[1,19766],[44,20000],[353,0],[11,20000],[1,19214],[1,17024],[1,19838],[1,19910],[1,19694],[1,19946],[47,20000],[351,0],[66,20000],[350,0],[67,20000],[348,0],[69,20000],[346,0],[71,20000],[345,0],[72,20000],[343,0],[74,20000],[341,0],[76,20000],[339,0],[78,20000],[338,0],[78,20000],[337,0],[80,20000],[335,0],[82,20000],[333,0],[83,20000],[332,0],[85,20000],[330,0],[87,20000],[329,0],[87,20000],[328,0],[89,20000],[326,0],[91,20000],[325,0],[91,20000],[324,0],[93,20000],[322,0],[94,20000],[321,0],[33,20000],[1,10228],[1,3800],[61,20000],[277,0],[4,20000],[39,0],[32,20000],[1,16400],[3,0],[61,20000],[273,0],[9,20000],[36,0],[33,20000],[1,7374],[3,0],[1,8086],[60,20000],[271,0],[12,20000],[35,0],[33,20000],[4,0],[1,16400],[32,20000],[1,13472],[28,20000],[269,0],[13,20000],[34,0],[33,20000],[1,10514],[5,0],[30,20000],[1,10402],[2,0],[1,15560],[27,20000],[36,0],[4,20000],[228,0],[15,20000],[32,0],[35,20000],[4,0],[1,7400],[29,20000],[1,9086],[4,0],[27,20000],[35,0],[7,20000],[225,0],[17,20000],[31,0],[28,20000],[1,18560],[1,0],[5,20000],[1,19852],[3,0],[1,14116],[29,20000],[1,12994],[4,0],[28,20000],[33,0],[11,20000],[221,0],[19,20000],[29,0],[28,20000],[1,15296],[3,0],[1,16810],[4,20000],[1,17300],[1,14600],[1,16694],[30,20000],[1,14564],[4,0],[1,12800],[27,20000],[32,0],[13,20000],[219,0],[21,20000],[27,0],[29,20000],[1,17696],[3,0],[39,20000],[1,956],[3,0],[1,4700],[28,20000],[30,0],[15,20000],[218,0],[22,20000],[25,0],[5,20000],[1,11812],[1,14600],[1,15500],[22,20000],[1,19448],[3,0],[39,20000],[1,7240],[3,0],[1,8234],[10,20000],[1,6734],[17,20000],[30,0],[2,20000],[1,19922],[1,19100],[6,20000],[1,19958],[5,20000],[216,0],[24,20000],[24,0],[4,20000],[1,10100],[3,0],[1,19100],[23,20000],[1,4754],[41,20000],[1,6590],[1,0],[1,9288],[10,20000],[1,328],[1,0],[1,7382],[17,20000],[28,0],[2,20000],[1,19856],[3,0],[1,4700],[1,13442],[1,20000],[1,1100],[2,0],[1,19808],[1,19904],[1,19994],[2,20000],[215,0],[25,20000],[23,0],[5,20000],[5,0],[66,20000],[1,19100],[12,20000],[1,2882],[18,20000],[28,0],[1,20000],[1,19910],[13,0],[3,20000],[214,0],[17,20000],[1,19262],[8,20000],[21,0],[6,20000],[5,0],[99,20000],[26,0],[2,20000],[1,19850],[13,0],[3,20000],[213,0],[17,20000],[1,14588],[1,0],[1,10250],[8,20000],[19,0],[6,20000],[1,19100],[5,0],[99,20000],[26,0],[1,20000],[1,19958],[15,0],[3,20000],[211,0],[17,20000],[1,16472],[3,0],[1,1922],[1,12896],[7,20000],[18,0],[7,20000],[1,15500],[1,2740],[1,7796],[1,0],[1,14944],[100,20000],[24,0],[2,20000],[1,19964],[14,0],[1,11000],[3,20000],[209,0],[19,20000],[1,9416],[5,0],[1,4016],[1,18200],[5,20000],[17,0],[11,20000],[1,19100],[101,20000],[23,0],[2,20000],[1,19922],[16,0],[4,20000],[207,0],[19,20000],[1,16892],[9,0],[1,18200],[4,20000],[15,0],[115,20000],[22,0],[2,20000],[1,19700],[16,0],[1,18200],[4,20000],[206,0],[18,20000],[1,13868],[11,0],[1,13060],[4,20000],[14,0],[115,20000],[21,0],[2,20000],[19,0],[5,20000],[204,0],[5,20000],[1,19100],[1,4700],[11,20000],[1,17060],[13,0],[1,18200],[4,20000],[12,0],[117,20000],[19,0],[3,20000],[1,10100],[18,0],[6,20000],[202,0],[6,20000],[3,0],[10,20000],[1,3986],[14,0],[5,20000],[11,0],[110,20000],[1,0],[1,18742],[6,20000],[17,0],[4,20000],[1,11000],[18,0],[1,17300],[6,20000],[201,0],[5,20000],[1,8300],[3,0],[1,8550],[9,20000],[1,5710],[14,0],[1,11816],[5,20000],[9,0],[119,20000],[16,0],[6,20000],[18,0],[1,18200],[6,20000],[200,0],[6,20000],[1,7400],[4,0],[1,19718],[8,20000],[1,13928],[14,0],[1,334],[7,20000],[6,0],[121,20000],[14,0],[8,20000],[17,0],[8,20000],[199,0],[5,20000],[1,11900],[5,0],[10,20000],[1,64],[13,0],[1,7484],[8,20000],[5,0],[122,20000],[12,0],[9,20000],[1,19160],[1,12080],[14,0],[1,11000],[9,20000],[197,0],[5,20000],[1,14984],[5,0],[1,17696],[10,20000],[1,19100],[13,0],[1,19142],[10,20000],[2,0],[124,20000],[10,0],[12,20000],[1,15680],[13,0],[3,20000],[1,15500],[1,19100],[5,20000],[197,0],[6,20000],[1,7520],[4,0],[1,13370],[11,20000],[1,18812],[1,1264],[10,0],[1,4562],[12,20000],[1,0],[124,20000],[9,0],[14,20000],[1,18776],[11,0],[1,18200],[2,20000],[1,5412],[2,0],[1,17300],[5,20000],[195,0],[7,20000],[1,13096],[4,0],[1,7712],[13,20000],[1,12692],[8,0],[1,7574],[139,20000],[8,0],[16,20000],[1,8878],[8,0],[1,17300],[2,20000],[1,16400],[4,0],[5,20000],[194,0],[9,20000],[1,1538],[2,0],[1,4354],[16,20000],[1,14984],[1,9212],[1,6428],[1,9066],[1,10190],[1,9308],[1,16832],[141,20000],[6,0],[18,20000],[1,19538],[1,14600],[1,11348],[1,11606],[1,5342],[1,5548],[1,11044],[5,20000],[3,0],[1,11730],[6,20000],[193,0],[10,20000],[1,3642],[1,16160],[165,20000],[5,0],[31,20000],[3,0],[1,6464],[7,20000],[191,0],[179,20000],[4,0],[31,20000],[1,12986],[1,0],[1,2900],[9,20000],[190,0],[180,20000],[2,0],[33,20000],[1,14600],[10,20000],[189,0],[181,20000],[1,0],[46,20000],[187,0],[230,20000],[186,0],[230,20000],[185,0],[232,20000],[184,0],[233,20000],[182,0],[234,20000],[182,0],[235,20000],[180,0],[236,20000],[180,0],[236,20000],[179,0],[238,20000],[178,0],[238,20000],[177,0],[240,20000],[175,0],[242,20000],[174,0],[242,20000],[173,0],[244,20000],[171,0],[246,20000],[169,0],[43,20000],[1,6376],[1,10100],[1,18200],[202,20000],[168,0],[42,20000],[4,0],[9,20000],[1,7640],[1,12320],[12,20000],[1,16616],[178,20000],[167,0],[41,20000],[1,2126],[5,0],[1,18200],[7,20000],[3,0],[1,9548],[10,20000],[1,15950],[1,0],[1,15500],[178,20000],[165,0],[41,20000],[1,11000],[6,0],[1,13700],[6,20000],[1,11318],[3,0],[1,11900],[10,20000],[3,0],[179,20000],[164,0],[41,20000],[7,0],[1,1048],[6,20000],[1,3788],[3,0],[1,4498],[9,20000],[5,0],[178,20000],[163,0],[41,20000],[1,4504],[8,0],[6,20000],[1,10922],[3,0],[1,1424],[9,20000],[1,18392],[3,0],[1,14316],[101,20000],[1,16760],[1,3620],[76,20000],[161,0],[25,20000],[1,3188],[1,16472],[14,20000],[9,0],[1,1100],[7,20000],[3,0],[1,18398],[9,20000],[1,11900],[3,0],[1,14168],[100,20000],[1,16220],[2,0],[1,2654],[76,20000],[158,0],[26,20000],[1,3830],[2,0],[1,11744],[12,20000],[1,15500],[10,0],[8,20000],[1,1040],[1,17948],[11,20000],[1,2480],[1,0],[1,2000],[101,20000],[1,6358],[3,0],[1,13046],[75,20000],[157,0],[27,20000],[1,19424],[1,0],[1,12944],[14,20000],[10,0],[1,19100],[21,20000],[1,10166],[103,20000],[2,0],[1,7208],[77,20000],[154,0],[14,20000],[1,10100],[15,20000],[1,19676],[14,20000],[11,0],[127,20000],[1,7760],[79,20000],[150,0],[16,20000],[1,5788],[1,0],[1,11702],[29,20000],[1,8300],[10,0],[1,12800],[207,20000],[148,0],[16,20000],[1,19100],[3,0],[29,20000],[1,15500],[10,0],[1,9200],[158,20000],[1,4700],[1,704],[47,20000],[147,0],[17,20000],[1,18200],[2,0],[1,4324],[29,20000],[1,19100],[10,0],[1,16400],[157,20000],[1,1082],[3,0],[4,20000],[1,15500],[42,20000],[146,0],[18,20000],[1,18200],[1,200],[31,20000],[1,16400],[8,0],[1,11000],[157,20000],[1,9200],[3,0],[1,2582],[3,20000],[1,11000],[2,0],[42,20000],[144,0],[53,20000],[1,18200],[1,3800],[4,0],[1,5600],[1,18200],[158,20000],[1,8390],[4,0],[3,20000],[4,0],[42,20000],[143,0],[8,20000],[1,18290],[47,20000],[1,19100],[163,20000],[3,0],[1,14600],[2,20000],[1,58],[3,0],[1,200],[28,20000],[1,15500],[14,20000],[141,0],[8,20000],[2,0],[1,19100],[210,20000],[1,1716],[2,0],[1,3800],[2,20000],[1,12800],[3,0],[1,14324],[27,20000],[1,272],[1,0],[1,15500],[14,20000],[140,0],[7,20000],[1,2000],[3,0],[210,20000],[3,0],[1,14600],[3,20000],[1,13700],[2,18200],[27,20000],[1,2602],[3,0],[1,10496],[1,6950],[14,20000],[137,0],[8,20000],[5,0],[209,20000],[1,19100],[1,3746],[1,11526],[34,20000],[1,13700],[5,0],[1,5600],[14,20000],[135,0],[8,20000],[6,0],[1,14600],[246,20000],[1,2900],[5,0],[15,20000],[134,0],[8,20000],[1,5600],[5,0],[1,9290],[247,20000],[4,0],[1,5282],[16,20000],[132,0],[9,20000],[1,6466],[5,0],[1,5600],[247,20000],[1,17720],[1,0],[1,2576],[1,11900],[18,20000],[131,0],[9,20000],[1,8300],[5,0],[249,20000],[1,17300],[20,20000],[130,0],[11,20000],[1,5344],[1,3908],[1,12896],[1,19124],[272,20000],[129,0],[287,20000],[128,0],[289,20000],[127,0],[289,20000],[126,0],[291,20000],[124,0],[292,20000],[124,0],[293,20000],[122,0],[294,20000],[121,0],[296,20000],[120,0],[297,20000],[118,0],[298,20000],[118,0],[299,20000],[116,0],[301,20000],[115,0],[301,20000],[114,0],[303,20000],[112,0],[304,20000],[112,0],[305,20000],[110,0],[307,20000],[109,0],[307,20000],[108,0],[309,20000],[107,0],[309,20000],[106,0],[311,20000],[105,0],[312,20000],[103,0],[313,20000],[103,0],[314,20000],[101,0],[316,20000],[99,0],[317,20000],[98,0],[319,20000],[96,0],[321,20000],[94,0],[322,20000],[93,0],[10,20000],[1,16400],[313,20000],[91,0],[10,20000],[1,16400],[1,0],[1,12388],[313,20000],[90,0],[11,20000],[1,14042],[314,20000],[89,0],[328,20000],[88,0],[328,20000],[87,0],[330,20000],[85,0],[332,20000],[84,0],[332,20000],[83,0],[334,20000],[81,0],[313,20000],[1,1208],[22,20000],[79,0],[337,20000],[78,0],[339,20000],[76,0],[341,20000],[75,0],[342,20000],[73,0],[334,20000],[1,15500],[8,20000],[72,0],[334,20000],[1,18200],[1,0],[1,13700],[8,20000],[71,0],[335,20000],[1,14134],[10,20000],[69,0],[347,20000],[69,0],[348,20000],[67,0],[350,20000],[65,0],[352,20000],[63,0],[354,20000],[34,0],[1,20000],[27,0],[354,20000],[34,0],[3,20000],[24,0],[356,20000],[32,0],[6,20000],[21,0],[358,20000],[27,0],[13,20000],[17,0],[359,20000],[23,0],[20,20000],[14,0],[360,20000],[16,0],[29,20000],[10,0],[361,20000],[10,0],[37,20000],[7,0],[8,20000],[1,15482],[343,20000],[1,14492],[10,20000],[6,0],[45,20000],[1,0],[7466,20000]],"caves":[[36487,{"volume":228}],[16415,{"volume":169,"mouth":14745}],[12275,{"volume":72}],[38377,{"volume":30}],[54375,{"volume":12}],[37148,{"volume":128}],[12701,{"volume":36}],[50876,{"volume":112}],[33856,{"volume":19}],[39828,{"volume":13}],[55654,{"volume":19}],[53952,{"volume":18}],[55819,{"volume":31}],[70773,{"volume":1}],[31428,{"volume":21}],[30146,{"volume":22}],[32218,{"volume":10}],[33522,{"volume":1}],[52919,{"volume":6}],[50071,{"volume":16}],[49641,{"volume":15}],[51271,{"volume":3}],[37282,{"volume":1}],[76911,{"volume":1}],[51424,{"volume":7}]],"held":[16415],"drips":[208,24247,25671],"settings":{"strength":6,"rate":60,"wind":55}}
