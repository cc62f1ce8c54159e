Pancakes

1 1/2 cups flour
2 tsp baking powder
3 tbsp sugar
1 1/4 cups milk
1 egg
60 g butter
100 g blueberries

Mix the dry ingredients with 1 tbsp of the sugar. Whisk in the egg and half the
milk, then the rest of the milk. Melt half the butter. When the butter foams, fry
the batter for 2-3 minutes. Top with 1 tbsp butter, the remaining sugar and honey.
