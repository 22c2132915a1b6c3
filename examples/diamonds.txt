# Half-square triangles, set in diamonds. The quilt takes 384 patches.
title Sunday diamonds
size 8 x 8
arrangement diamonds

block
  L    L/D
  L/D  D

#      name, color, patches, and a print if other fabrics share it
fabric Muslin, #f3ecdc, 14
fabric Cream rosebud, #f6e8cf, 12, rosebud
fabric Butter gingham, #f5e3a1, 12
fabric Blush dot, #f4d3cb, 12, small dot
fabric Sky ticking, #d3e2ec, 12, ticking
fabric Mint sprig, #d5e6cd, 11
fabric Oatmeal linen, #e2d5bb, 12
fabric Lilac daisy, #ddd0e6, 10, daisy
fabric Shirting stripe, #eef0ee, 13
fabric Peach calico, #f6cfa8, 10
fabric Tea towel check, #e9dfc8, 11
fabric Dove pindot, #d9d8d3, 10
fabric Lemon leaf, #ece7b0, 10
fabric Pink seersucker, #f2c9d3, 9
fabric Duck egg, #c3dcd6, 10
fabric Ivory lawn, #faf5e8, 12
fabric Cheddar, #d99a2b, 8
fabric Sage vine, #8fa47c, 9
fabric Chambray, #7f9fbd, 9
fabric Rose rosebud, #cf7f86, 8, rosebud
fabric Tan plaid, #b08f66, 8
fabric Coral dot, #d9715a, 7, small dot
fabric Turkey red, #9c2427, 14
fabric Indigo dot, #22345c, 13, small dot
fabric Forest plaid, #27503b, 12
fabric Chocolate calico, #4d3226, 12
fabric Plum daisy, #552a50, 11, daisy
fabric Navy ticking, #1f2f4a, 12, ticking
fabric Madder stripe, #84392a, 11
fabric Teal sprig, #1d565e, 12
fabric Charcoal check, #38383d, 10
fabric Wine floral, #6b1f35, 12
fabric Olive leaf, #51532a, 10
fabric Denim, #35517a, 12
fabric Rust homespun, #8f4a22, 10
fabric Black pindot, #232023, 9
fabric Violet calico, #45397a, 10

# Two patches of Grandmother's red meet at the very middle.
pin R4C4 D3 Turkey red
pin R5C5 D3 Turkey red
