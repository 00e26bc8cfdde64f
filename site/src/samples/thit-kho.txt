Thịt kho trứng
Nửa ký thịt ba chỉ, cắt miếng lớn
6 quả trứng vịt
Một trái dừa tươi, lấy nước
Ướp thịt với nước mắm, đường, hành và tỏi.
Luộc trứng, ngâm nước lạnh rồi bóc vỏ.
Thắng đường tới khi có màu cánh gián.
Đổ nước dừa ngập mặt thịt, để lửa nhỏ.
Kho tới khi lấy đũa xiên thấy mềm.
Đừng đậy nắp thì nước kho mới trong.
Ăn với cơm nóng và dưa giá.
