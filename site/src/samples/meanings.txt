ba: three
bà: grandmother
bò: beef
bỏ: to put in, or throw out
bơ: butter
bó: a bunch
bọt: foam
bột: flour
bớt: less
cá: fish
cà: tomato, eggplant
cả: all
chan: to ladle over
chần: to blanch
chân: leg, foot
chảo: pan
cháo: rice porridge
cua: crab
của: belonging to
da: skin
đã: already
đá: ice
dầu: oil
đầu: first, head
đậu: bean
dâu: strawberry
dạy: to teach
dậy: to rise
đậy: to cover
đầy: full
dày: thick
đỏ: red
đổ: to pour
độ: degree
dứa: pineapple
dừa: coconut
dưa: pickles, melon
đũa: chopsticks
dùng: to use
đừng: don’t
giá: bean sprouts
giã: to pound
hoa: flower
hòa: to dissolve
kho: to braise
khô: dry
là: to be
lá: leaf
lóc: snakehead fish
lọc: to strain
lon: a can
lớn: big
mau: quickly
màu: color
me: tamarind
mè: sesame
mẹ: mother
muối: salt
mươi: tens, as in thirty
mười: ten
năm: five
nạm: brisket
nấm: mushroom
nắm: a handful
nêm: to season
nếm: to taste
nhỏ: small
nhớ: to remember
nồi: pot
nổi: to float
quả: a fruit or an egg
quá: too much
sau: after
sáu: six
tay: hand
tây: Western
tỏi: garlic
tối: evening
tới: until
trứng: egg
trụng: to dip in boiling water
vo: to rinse rice
vỏ: peel, shell
