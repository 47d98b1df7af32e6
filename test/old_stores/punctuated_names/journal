ÂmÌEitems¡ß0P;BidÀ·ëÂmÌGminutes¡ß0P;BidÀ·ëÂmÌFbudget¡ß0P;BidÀ·ëÁ¶m„Æ0Cvkcì‚­B¿˜U@‡d‚ß0y CDeeCdeeÁ{[XVprotect minutes by 2 of 'Smith-Lee', 'Smithâ€“Lee', 'Cy'; protect budget by 1 of 'â˜…'d‚y ·ÃàGminutesÁı¼‚a
¸‚ö;j—cISmith-LeeKSmithâ€“LeeBCyà‚y ·ÃàFbudgetÁı¼‚a
¸‚ö;j—aCâ˜…àÃ×~ƒl-2,õCOwnXinsert into items values (1)‚­B¿˜1@‡d‚ß0y GO'BrienGo'brienb‚y ·ÃÁ·ëEitemsÁ‹PaÁ·ëÂd•‚­B¿˜o%@‡d‚ß0y IOâ€™BrienIoâ€™brienÂd•‚­B¿˜Õ,@‡d‚ß0y BCyBcyÃ×~ƒl-2,õETwiceXinsert into minutes values (2)‚­B¿˜¨4@‡d‚ß0y CAnnCannb‚y ·ÃÁ·ëGminutesÁ‹PaÁ·ëÂd•‚­B¿˜,?@‡d‚ß0y ISmith-LeeIsmith-leeÂd•‚­B¿˜çF@‡d‚ß0y KSmithâ€“LeeKsmithâ€“leeÃ×~ƒl-2,õDRuleX4protect items by 1 of 'O''Brien', 'Oâ€™Brien', 'â €'‚­B¿˜­M@‡d‚ß0y CAnnCannb‚y ·ÃàEitemsÁı¼‚a
¸‚ö;j—cGO'BrienIOâ€™BrienCâ €àÂd•‚­B¿˜¾U@‡d‚ß0y Câ €Câ €Âd•‚­B¿˜^@‡d‚ß0y BCyBcyÃ×~ƒl-2,õGSymbolsXinsert into budget values (4)‚­B¿˜e@‡d‚ß0y C???C???b‚y ·ÃÁ·ëFbudgetÁ‹PaÁ·ëÃ×~ƒl-2,õFHandedXdelete from items where id = 5‚­B¿˜Âl@‡d‚ß0y CAnnCann`Â×ºƒa
Æ¸‚ß0y DBob.Dbob.‚­B¿˜‹u@‡d‚ß0y CDeeCdee‚ß0y CAnnCannÂd•‚­B¿˜ˆ}@‡d‚ß0y CBobCbobÂ×ºƒa
Æ¸‚ß0y BCyBcy‚­B¿˜ÉŠ@‡d‚ß0y CDeeCdee‚ß0y DBob.Dbob.