[conversions]
butter = 227 g per cup
