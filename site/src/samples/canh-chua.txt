Canh chua cá
Một con cá lóc, cắt khúc
Nửa trái dứa và hai trái cà chua
Một vắt me, một nắm giá
Ngò gai, rau om và vài trái ớt
Dầm me với nước ấm, lọc bỏ hạt.
Phi tỏi cho thơm rồi đổ nước vào nồi.
Nước sôi thì thả cá vào, nhớ vớt bọt.
Cho dứa và cà chua vào, nấu thêm năm phút.
Nêm nước mắm và đường cho vừa ăn.
Mẹ dặn: giá mau chín, để sau cùng mới cho vào.
