# A crib quilt from small scraps, with few to spare, so the mediums have to work on both sides.
# It takes 160 patches.
title Crib zigzags
size 8 x 10
arrangement zigzags

block
  L/D

fabric Muslin, #f3ecdc, 5
fabric Cream bud, #f6e8cf, 4, rosebud
fabric Butter gingham, #f5e3a1, 6
fabric Blush dot, #f4d3cb, 4
fabric Sky ticking, #d3e2ec, 5
fabric Mint sprig, #d5e6cd, 4
fabric Oatmeal, #e2d5bb, 6
fabric Lilac daisy, #ddd0e6, 4
fabric Shirting stripe, #eef0ee, 5
fabric Peach calico, #f6cfa8, 5
fabric Ivory lawn, #faf5e8, 4
fabric Lemon leaf, #ece7b0, 5
fabric Duck egg, #c3dcd6, 4
fabric Dove pindot, #d9d8d3, 4
fabric Cheddar, #d99a2b, 5
fabric Sage vine, #8fa47c, 5
fabric Chambray, #7f9fbd, 6
fabric Rose bud, #cf7f86, 4, rosebud
fabric Tan plaid, #b08f66, 5
fabric Coral dot, #d9715a, 4
fabric Moss check, #7d8a4e, 4
fabric Cornflower, #6c86c4, 5
fabric Turkey red, #9c2427, 6
fabric Indigo dot, #22345c, 5
fabric Forest plaid, #27503b, 5
fabric Cocoa calico, #4d3226, 6
fabric Plum daisy, #552a50, 4
fabric Navy ticking, #1f2f4a, 6
fabric Madder stripe, #84392a, 5
fabric Teal sprig, #1d565e, 5
fabric Charcoal check, #38383d, 5
fabric Wine floral, #6b1f35, 6
fabric Denim, #35517a, 5
fabric Black pindot, #232023, 4
