Cháo gà
Nửa con gà, một chén gạo, một nắm nếp
Vài tai nấm hương, ngâm cho nở
Vo gạo, để ráo rồi rang trên chảo cho vàng.
Luộc gà với gừng chừng ba mươi phút.
Vớt gà ra đĩa, bỏ da rồi xé nhỏ.
Đổ gạo và nấm vào nồi, khuấy đều tay.
Phi hành với chút dầu, rắc thêm tiêu và lá ngò.
Con bị cảm thì ăn một tô cháo nóng là khoẻ.
