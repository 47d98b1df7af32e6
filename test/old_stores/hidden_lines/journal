ÂmÌEitems£ß0P;BidÀ·ëFstatusÀØóDcostÀ·ëÁ¶m„Æ0Cvkcì‚­B¿˜A0ñ„d‚ß0y CDeeCdeeÁ{[Xeinsert into items values (1, 'open', 10), (2, 'open', 20), (3, 'open', 30) -- three, (4, 'open', 40)f‚y ·ÃÁ·ëEitemsÁ‹PcÁ·ëÁØóDopenÁ·ë
‚y ·ÃÁ·ëEitemsÁ‹PcÁ·ëÁØóDopenÁ·ë‚y ·ÃÁ·ëEitemsÁ‹PcÁ·ëÁØóDopenÁ·ëÃ×~ƒl-2,õECloseX>update items set status = 'closed' -- only item 1where id = 1‚­B¿˜|¡0ñ„d‚ß0y CAnnCannf‚y ·ÃÁ·ëEitemsÁ{¼b‚a
¸ÁØóFclosedÁØóDopen‚y ·ÃÁ·ëEitemsÁ{¼b‚a
¸ÁØóFclosedÁØóDopen‚y ·ÃÁ·ëEitemsÁ{¼b‚a
¸ÁØóFclosedÁØóDopenÃ×~ƒl-2,õERaiseXwupdate items set cost = cost + 1; -- within budgetâ€¨this isn't a statement
require (select sum(cost) from items) < 100‚­B¿˜ÿ§0ñ„d‚ß0y CAnnCannf‚y ·ÃÁ·ëEitemsÁ{¼b‚a
¸Á·ëÁ·ë
‚y ·ÃÁ·ëEitemsÁ{¼b‚a
¸Á·ëÁ·ë‚y ·ÃÁ·ëEitemsÁ{¼b‚a
¸Á·ëÁ·ëÂd•‚­B¿˜‘®0ñ„d‚ß0y CEveCeveÂd•‚­B¿˜²0ñ„d‚ß0y CEveCeveÁ¶m„Æ0Cvkcì‚­B¿˜Œ¶0ñ„d‚ß0y CDeeCdeeÁ{[X'update items set cost = 90 where id = 1b‚y ·ÃÁ·ëEitemsÁ{¼b‚a
¸Á·ëZÁ·ë
Á®WÂÍGÁî4‚üŒ¼À_öÁ¶m„Æ0Cvkcì‚­B¿˜Vº0ñ„d‚ß0y CDeeCdeeÁ{[X'update items set cost = 15 where id = 1b‚y ·ÃÁ·ëEitemsÁ{¼b‚a
¸Á·ëÁ·ëZÁ®WÂÍGÁcìf‚y ·ÃÁ·ëEitemsÁ{¼b‚a
¸Á·ëÁ·ë‚y ·ÃÁ·ëEitemsÁ{¼b‚a
¸Á·ëÁ·ë‚y ·ÃÁ·ëEitemsÁ{¼b‚a
¸Á·ëÁ·ëÁ¶m„Æ0Cvkcì‚­B¿˜»¾0ñ„d‚ß0y CDeeCdeeÁ{[X'insert into items values (5, 'open', 5)b‚y ·ÃÁ·ëEitemsÁ‹PcÁ·ëÁØóDopenÁ·ëÂÍGÁcìh‚y ·ÃÁ·ëEitemsÁ{¼b‚a
¸ÁØóFclosedÁØóDopen‚y ·ÃÁ·ëEitemsÁ{¼b‚a
¸ÁØóFclosedÁØóDopen‚y ·ÃÁ·ëEitemsÁ{¼b‚a
¸ÁØóFclosedÁØóDopen‚y ·ÃÁ·ëEitemsÁ{¼b‚a
¸ÁØóFclosedÁØóDopenÂÍGÁcìh‚y ·ÃÁ·ëEitemsÁ{¼b‚a
¸Á·ëÁ·ë‚y ·ÃÁ·ëEitemsÁ{¼b‚a
¸Á·ëÁ·ë‚y ·ÃÁ·ëEitemsÁ{¼b‚a
¸Á·ëÁ·ë‚y ·ÃÁ·ëEitemsÁ{¼b‚a
¸Á·ëÁ·ëÂd•‚­B¿˜²Â0ñ„d‚ß0y CBobCbobÂd•‚­B¿˜±Æ0ñ„d‚ß0y BCyBcyÂd•‚­B¿˜áÊ0ñ„d‚ß0y CBobCbob