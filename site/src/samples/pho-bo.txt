Phở bò
Một ký xương bò và nửa ký thịt nạm
Gừng, hành tây, quế và hoa hồi
Chần xương, đổ bỏ nước đầu rồi rửa sạch.
Nướng gừng và hành tới khi cháy xém.
Hầm xương sáu tiếng, thấy bọt nổi thì vớt ra.
Nêm muối, đường phèn và một chút nước mắm.
Dùng dao bén thái thịt bò thật mỏng.
Trụng bánh phở, xếp vào tô rồi chan nước dùng.
Nấu từ tối hôm trước thì sáng dậy có phở ăn.
