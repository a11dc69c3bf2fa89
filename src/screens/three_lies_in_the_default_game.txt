The sphinx opens one eye.

Think of a whole number from 1 to 1,000,000, traveler, and keep it to yourself.
I will ask 33 questions at most. You may lie to me three times.
It will not help you.

Answer y or n, or q to walk away. A range includes both of its ends.

Question 1 (1,000,000 numbers still stand)
Is your number 500,001 or more?
> 
Question 2 (1,000,000 numbers still stand)
Is your number from 250,001 to 750,000?
> 
Question 3 (1,000,000 numbers still stand)
Is your number from 125,001 to 625,000?
> 
Question 4 (1,000,000 numbers still stand)
Is your number any of these?
     62,501 to 312,500
    562,501 to 812,500
> 
Somewhere in the desert, the first numbers sink into the sand.

Question 5 (937,500 numbers still stand)
Is your number any of these?
    250,001 to 593,750
    875,001 or more
> 
Question 6 (812,500 numbers still stand)
Is your number any of these?
    468,751 to 578,125
    609,376 to 968,750
> 
Question 7 (656,250 numbers still stand)
Is your number any of these?
    281,255 to 414,063
    585,938 to 999,987
> 
Question 8 (500,013 numbers still stand)
Is your number any of these?
    144,526 to 261,721
    449,222 to 582,031
> 
Question 9 (363,288 numbers still stand)
Is your number any of these?
    273,442 to 421,879
    583,985 to 617,201
> 
Question 10 (253,899 numbers still stand)
Is your number any of these?
    266,602 to 523,435
    583,009 to 585,939
> 
Question 11 (171,872 numbers still stand)
Is your number any of these?
    269,534 to 432,131
    519,521 to 583,496
> 
Question 12 (113,291 numbers still stand)
Is your number any of these?
    271,733 to 423,593
    576,901 to 583,252
> 
Nine in ten are dust. I have not yet had to move a paw.

Question 13 (73,004 numbers still stand)
Is your number any of these?
    272,221 to 308,109
    583,131 to 583,743
> 
Question 14 (46,149 numbers still stand)
Is your number any of these?
    414,186 to 581,178
    582,216 to 583,069
> 
Question 15 (28,692 numbers still stand)
Is your number any of these?
    272,036 to 311,407
    581,269 to 583,099
> 
Question 16 (17,581 numbers still stand)
Is your number any of these?
    270,466 to 271,932
    312,001 to 583,114
> 
Question 17 (10,635 numbers still stand)
Is your number any of these?
    271,152 to 271,827
    578,462 to 583,106
> 
A man from Thebes got this far. He was sure of himself too.

Question 18 (6,361 numbers still stand)
Is your number any of these?
    271,552 to 271,771
    580,141 to 583,102
> 
Question 19 (3,767 numbers still stand)
Is your number any of these?
    271,323 to 271,801
    579,101 to 583,104
> 
Question 20 (2,211 numbers still stand)
Is your number any of these?
    271,194 to 271,817
    578,469 to 583,105
> 
Question 21 (1,281 numbers still stand)
Is your number any of these?
    270,888 to 271,844
    583,114 or more
> 
Her tail twitches. No number fits all that you have said. You have lied to me.

Question 22 (746 numbers still stand)
Is your number any of these?
    271,242 to 271,821
    271,836 or more
> 
Question 23 (423 numbers still stand)
Is your number any of these?
    271,005 to 271,169
    271,825 or more
> 
Question 24 (242 numbers still stand)
Is your number any of these?
    271,077 to 271,158
    271,827 or more
> 
Question 25 (142 numbers still stand)
Is your number any of these?
    271,126 to 271,826
    583,106 or more
> 
So few. I could greet them all by name.

Question 26 (79 numbers still stand)
Is your number from 271,103 to 271,830?
> 
Question 27 (41 numbers still stand)
Is your number from 271,115 to 271,827?
> 
Question 28 (24 numbers still stand)
Is your number 271,157 or more?
> 
She leans closer. If you have a lie left, now would be the time.

Question 29 (8 numbers still stand)
Is your number from 271,827 to 271,828?
> 
Question 30 (2 numbers still stand)
Is your number 271,828?
> 
Her claws come out a little. That is two lies, at the least.

Question 31 (2 numbers still stand)
Is your number 271,828?
> 
She smiles. Three lies are spent, traveler. Only the truth is left to you.

Question 32 (2 numbers still stand)
Is your number 271,828?
> 
The sphinx opens her other eye.

Your number is 271,828.
You lied three times, for all the good that it did you:

  Question 1: is it 500,001 or more?
  You said yes.

  Question 17: is it from 271,152 to 271,827, or from 578,462 to 583,106?
  You said yes.

  Question 27: is it from 271,115 to 271,827?
  You said yes.

If you say that I am wrong, tell me your number. If not, press Enter.
> 