# Log cabin blocks set in diamonds, which quilters call barn raising. Squares with the same letter
# and number are one patch, so each log is a strip. The quilt takes 468 patches.
title Barn raising
size 6 x 6
arrangement diamonds

block
  L6 L6 L6 L6 L6 L6 D5
  L5 L4 L4 L4 L4 D3 D5
  L5 L3 L2 L2 D1 D3 D5
  L5 L3 L1 A1 D1 D3 D5
  L5 L3 D2 D2 D2 D3 D5
  L5 D4 D4 D4 D4 D4 D5
  D6 D6 D6 D6 D6 D6 D6

fabric Hearth red, #b5302a, 36
pin all A1 Hearth red

fabric Muslin, #f3ecdc, 22
fabric Cream bud, #f6e8cf, 16, rosebud
fabric Straw check, #eadca8, 20
fabric Mist stripe, #dbe4e8, 20
fabric Shell dot, #f1dcd2, 16, small dot
fabric Flax, #ddd0b4, 20
fabric Celery sprig, #dde3c4, 15
fabric Shirting stripe, #eef0ee, 20
fabric Ice calico, #cfdfe9, 20
fabric Ivory fern, #faf5e8, 20
fabric Ochre calico, #c39b47, 14
fabric Chambray, #7f9fbd, 20
fabric Sage vine, #8fa47c, 14
fabric Slate check, #7a8590, 14
fabric Tan plaid, #b08f66, 14
fabric Indigo dot, #22345c, 20, small dot
fabric Navy ticking, #1f2f4a, 18
fabric Denim, #35517a, 18
fabric Forest plaid, #27503b, 18
fabric Teal bud, #1d565e, 16, rosebud
fabric Walnut paisley, #4d3226, 18
fabric Charcoal check, #38383d, 20
fabric Olive leaf, #51532a, 20
fabric Ink floral, #20222e, 20
fabric Spruce, #1e4040, 14
