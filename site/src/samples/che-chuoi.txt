Chè chuối
Năm trái chuối sứ đã chín mềm
Một lon nước cốt dừa, vài lá dứa
Ngâm bột báng trong nước lạnh nửa tiếng.
Lột vỏ chuối, ướp với đường và chút muối.
Đun nước dừa với lá dứa cho dậy mùi thơm.
Thả chuối vào, nấu tới khi bột trong lại.
Rang đậu phộng và mè, giã sơ rồi rắc lên trên.
Chè này bà ngoại dạy mẹ, giờ mẹ dạy lại cho con.
