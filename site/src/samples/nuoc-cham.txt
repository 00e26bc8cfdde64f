Nước mắm chua ngọt
3 muỗng nước mắm ngon
3 muỗng đường và nửa chén nước ấm
Chanh, tỏi và ớt đỏ
Hòa đường với nước, khuấy cho tan.
Vắt chanh vào, nhớ bỏ hạt kẻo đắng.
Giã tỏi và ớt cho thật nhuyễn.
Cho tỏi ớt vào sau cùng thì mới nổi lên mặt.
Nếm thử, mặn quá thì thêm chút nước.
Chua hay ngọt là tùy khẩu vị nhà mình.
