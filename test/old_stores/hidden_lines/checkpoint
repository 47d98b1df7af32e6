‚ÇJEİ…“^İ|©„‹Ôƒæ`‚KQ¯™bEitems£ß0P;BidÀ·ëFstatusÀØóDcostÀ·ëbEitemshÁ·ëcÁ·ëÁØóDopenÁ·ëÁ·ëcÁ·ëÁØóDopenÁ·ëÁ·ëcÁ·ëÁØóDopenÁ·ëÁ·ëcÁ·ëÁØóDopenÁ·ëd…­-7·±¹®ËÁcìh‚y ·ÃÁ·ëEitemsÁ{¼b‚a
¸ÁØóFclosedÁØóDopen‚y ·ÃÁ·ëEitemsÁ{¼b‚a
¸ÁØóFclosedÁØóDopen‚y ·ÃÁ·ëEitemsÁ{¼b‚a
¸ÁØóFclosedÁØóDopen‚y ·ÃÁ·ëEitemsÁ{¼b‚a
¸ÁØóFclosedÁØóDopenƒl-2,õECloseX>update items set status = 'closed' -- only item 1where id = 1‚­B¿˜|¡0ñ„d‚ß0y CAnnCannfCeve‚Æ¹‚­B¿˜‘®0ñ„d‚ß0y CEveCeveCbob‚Æ¹‚­B¿˜²Â0ñ„d‚ß0y CBobCbobBcy‚Æ¹‚­B¿˜±Æ0ñ„d‚ß0y BCyBcy¡7|¯™®¥àb‚y ·ÃÁ·ëEitems‚F²×Á{¼b‚a
¸ÁØóFclosedÁØóDopenàà…­-7·±¹®ËÁcìh‚y ·ÃÁ·ëEitemsÁ{¼b‚a
¸Á·ëÁ·ë‚y ·ÃÁ·ëEitemsÁ{¼b‚a
¸Á·ëÁ·ë‚y ·ÃÁ·ëEitemsÁ{¼b‚a
¸Á·ëÁ·ë‚y ·ÃÁ·ëEitemsÁ{¼b‚a
¸Á·ëÁ·ëƒl-2,õERaiseXwupdate items set cost = cost + 1; -- within budgetâ€¨this isn't a statement
require (select sum(cost) from items) < 100‚­B¿˜ÿ§0ñ„d‚ß0y CAnnCanndCeve‚Æ¹‚­B¿˜²0ñ„d‚ß0y CEveCeveCbob‚Æ¹‚­B¿˜áÊ0ñ„d‚ß0y CBobCbob£7|¯™®¥àf‚y ·ÃÁ·ëEitems‚F²×àÁ{¼b‚a
¸Á·ëÁ·ë
‚y ·ÃÁ·ëEitems‚F²×àÁ{¼b‚a
¸Á·ëÁ·ë‚y ·ÃÁ·ëEitems‚F²×àÁ{¼b‚a
¸Á·ëÁ·ë‚üŒ¼À_ö‚üŒ¼À_öf‚y ·ÃÁ·ëEitems‚F²×Á{¼b‚a
¸Á·ëÁ·ëà‚y ·ÃÁ·ëEitems‚F²×Á{¼b‚a
¸Á·ëÁ·ëà‚y ·ÃÁ·ëEitems‚F²×Á{¼b‚a
¸Á·ëÁ·ëàààb‚y ·ÃÁ·ëEitems‚F²×Á{¼b‚a
¸Á·ëÁ·ëàà‚‡«Ç0Àı¨2da	ØÔ?µ>òÈ¨