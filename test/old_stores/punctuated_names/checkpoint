‚ÇJEÝ…“^Ý|©„‹Ôƒæ`ƒ/'KQ¯™dGminutes‚ö;j—cISmith-LeeKSmithâ€“LeeBCyFbudget‚ö;j—aCâ˜…fEitems¡ß0P;BidÀ·ëGminutes¡ß0P;BidÀ·ëFbudget¡ß0P;BidÀ·ëfEitems`Gminutes`Fbudget`j†­-7 ž·±Ž¹®ËÁcìb‚y ·ÃÁ·ëEitemsÁ‹PaÁ·ëƒl-2,õCOwnXinsert into items values (1)‚­B¿˜1@‡d‚ß0y GO'BrienGo'brien`dIoâ€™brien‚ÆŽ¹‚­B¿˜o%@‡d‚ß0y IOâ€™BrienIoâ€™brienBcy‚ÆŽ¹‚­B¿˜Õ,@‡d‚ß0y BCyBcy`†­-7 ž·±Ž¹®ËÁcìb‚y ·ÃÁ·ëGminutesÁ‹PaÁ·ëƒl-2,õETwiceXinsert into minutes values (2)‚­B¿˜¨4@‡d‚ß0y CAnnCann`dIsmith-lee‚ÆŽ¹‚­B¿˜,?@‡d‚ß0y ISmith-LeeIsmith-leeKsmithâ€“lee‚ÆŽ¹‚­B¿˜çF@‡d‚ß0y KSmithâ€“LeeKsmithâ€“lee`†­-7 ž·±Ž¹®ËÁcìb‚y ·ÃàEitemsÁý¼‚a
¸‚ö;j—cGO'BrienIOâ€™BrienCâ €àƒl-2,õDRuleX4protect items by 1 of 'O''Brien', 'Oâ€™Brien', 'â €'‚­B¿˜­M@‡d‚ß0y CAnnCann`dCâ €‚ÆŽ¹‚­B¿˜¾U@‡d‚ß0y Câ €Câ €Bcy‚ÆŽ¹‚­B¿˜Ž^@‡d‚ß0y BCyBcy`†­-7 ž·±Ž¹®ËÁcìb‚y ·ÃÁ·ëFbudgetÁ‹PaÁ·ëƒl-2,õGSymbolsXinsert into budget values (4)‚­B¿˜e@‡d‚ß0y C???C???```†­-7 ž·±Ž¹®ËÁcì`ƒl-2,õFHandedXdelete from items where id = 5‚­B¿˜Âl@‡d‚ß0y CAnnCann¢a
Æ¸‚ß0y DBob.Dbob.‚­B¿˜‹u@‡d‚ß0y CDeeCdee‚ß0y CAnnCann‚ß0y BCyBcy‚­B¿˜ÉŠ@‡d‚ß0y CDeeCdee‚ß0y DBob.Dbob.bCbob‚ÆŽ¹‚­B¿˜ˆ}@‡d‚ß0y CBobCbob`‚‡«Ç>0<MŽ¢1J¤|ÐªY}N ’