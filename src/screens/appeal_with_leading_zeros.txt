The sphinx opens one eye.

Think of a whole number from 1 to 10,000, traveler, and keep it to yourself.
I will ask 25 questions at most. You may lie to me three times.
It will not help you.

Answer y or n, or q to walk away. A range includes both of its ends.

Question 1 (10,000 numbers still stand)
Is your number 5,001 or more?
> 
Question 2 (10,000 numbers still stand)
Is your number from 2,501 to 7,500?
> 
Question 3 (10,000 numbers still stand)
Is your number from 3,751 to 8,750?
> 
Question 4 (10,000 numbers still stand)
Is your number any of these?
      626 to 3,125
    5,626 to 8,125
> 
Somewhere in the desert, the first numbers sink into the sand.

Question 5 (9,375 numbers still stand)
Is your number any of these?
    1,248 to 2,812
    5,626 to 9,375
> 
Question 6 (8,125 numbers still stand)
Is your number any of these?
    2,184 to 2,968
    3,281 to 6,562
> 
Question 7 (6,563 numbers still stand)
Is your number any of these?
      934 to 1,950
    3,048 to 6,875
> 
Question 8 (4,996 numbers still stand)
Is your number any of these?
    1,129 to 1,595
    3,087 to 6,687
> 
Question 9 (3,621 numbers still stand)
Is your number any of these?
       79 to 1,013
    1,870 to 3,066
> 
Question 10 (2,529 numbers still stand)
Is your number any of these?
    1,082 to 1,678
    3,077 to 3,746
> 
Question 11 (1,715 numbers still stand)
Is your number any of these?
       35 to 1,042
    1,808 to 3,071
> 
Question 12 (1,132 numbers still stand)
Is your number any of these?
    1,034 to 2,957
    3,012 to 3,068
> 
The wind is dropping. I can hear your number breathing.

Question 13 (730 numbers still stand)
Is your number any of these?
    1,060 to 2,819
    3,052 to 3,067
> 
Question 14 (459 numbers still stand)
Is your number any of these?
    1,097 to 1,852
    3,061 or more
> 
Her tail twitches. No number fits all that you have said. You have lied to me.

Question 15 (293 numbers still stand)
Is your number any of these?
    1,077 to 1,923
    3,057 or more
> 
Question 16 (176 numbers still stand)
Is your number any of these?
    1,063 to 3,020
    3,055 or more
> 
Question 17 (112 numbers still stand)
Is your number any of these?
    1,071 to 1,938
    3,056 or more
> 
So few. I could greet them all by name.

Question 18 (68 numbers still stand)
Is your number from 1,064 to 3,017?
> 
Her claws come out a little. That is two lies, at the least.

Question 19 (44 numbers still stand)
Is your number from 1,067 to 1,950?
> 
Question 20 (26 numbers still stand)
Is your number from 1,065 to 2,819?
> 
Question 21 (15 numbers still stand)
Is your number from 1,066 to 2,814?
> 
She leans closer. If you have a lie left, now would be the time.

Question 22 (8 numbers still stand)
Is your number 1,068 or more?
> 
Question 23 (3 numbers still stand)
Is your number 1,066?
> 
The sphinx opens her other eye.

Your number is 1,066.
You lied twice, and kept one lie for the road:

  Question 2: is it from 2,501 to 7,500?
  You said yes.

  Question 11: is it from 35 to 1,042, or from 1,808 to 3,071?
  You said yes.

If you say that I am wrong, tell me your number. If not, press Enter.
> 
That is what I said.
