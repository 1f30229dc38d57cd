Could you give me some slack?
2
Hold me tight, I'm slipping off!
6
my daughter Anna is learning the cello and it sounds terrible
Anna's cello
yes

give me slack
3
I really need to sit down for a minute
my fingers have gone completely numb
4
Big black clouds behind you!
pass the tea please
Thank you for drying my socks
6
The smell of toast on Sunday mornings
toast
yes
socks
yes
cello

hold me tight
1
sit down
yes
4
my fingers numb
tea
yes
5
6
black clouds
yes
hold tight
tight

give slack
2
clouds
tight
3
cello
socks
sardines
love
clouds

