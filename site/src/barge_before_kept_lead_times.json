{"hull":{"id":1,"name":"Barge","days":5,"parts":[{"stage":{"id":2,"name":"Aft block","days":3,"lift":{"crane":1,"direction":"along","hook_a":0.00,"hook_b":10.00,"gear":0.5},"parts":[{"stage":{"id":3,"name":"Bottom panel","days":2,"parts":[{"piece":{"id":10,"name":"Keel","steel":{"kilograms":10000,"grade":"a","thickness":12.0},"position":{"x":2.00,"y":0.00,"z":0.00},"form":{"length":4.00,"breadth":2.00,"height":0.00,"contour":"square"},"ordered_on":"2027-03-01"}},{"piece":{"id":11,"name":"Bilge","steel":{"kilograms":6000,"grade":"a","thickness":12.0},"position":{"x":6.00,"y":2.00,"z":1.00},"form":{"length":4.00,"breadth":2.00,"height":0.00,"contour":"square"},"ordered_on":"2027-03-01"}}]}},{"piece":{"id":12,"name":"Bulkhead","steel":{"kilograms":4000,"grade":"ah36","thickness":10.0},"position":{"x":10.00,"y":-1.00,"z":3.00},"form":{"length":4.00,"breadth":2.00,"height":0.00,"contour":"square"}}}]}},{"stage":{"id":4,"name":"Fore block","days":10,"parts":[{"piece":{"id":13,"name":"Deck","steel":{"kilograms":20000,"grade":"a","thickness":15.0},"position":{"x":15.00,"y":0.00,"z":4.00},"form":{"length":4.00,"breadth":2.00,"height":0.00,"contour":"square"}}}]}}]},"due":"2027-04-23","calendar":{"works_saturdays":false,"holidays":[{"name":"New Year","first":"2027-01-01","last":"2027-01-01"},{"name":"Seollal","first":"2027-02-06","last":"2027-02-09"}]},"cranes":[{"id":1,"name":"Gantry","limit_a":12.0,"limit_b":11.0}],"lead_times":[["a",30],["ah36",35]]}
