The sphinx opens one eye.

Think of a whole number from 1 to 1,000,000, traveler, and keep it to yourself.
I will ask 33 questions at most. You may lie to me three times.
It will not help you.

Answer y or n, or q to walk away. A range includes both of its ends.

Question 1 (1,000,000 numbers still stand)
Is your number 500,001 or more?
> 
Question 2 (1,000,000 numbers still stand)
Is your number from 250,001 to 750,000?
> 
Question 3 (1,000,000 numbers still stand)
Is your number from 375,001 to 875,000?
> 
Question 4 (1,000,000 numbers still stand)
Is your number any of these?
     62,501 to 312,500
    562,501 to 812,500
> 
Somewhere in the desert, the first numbers sink into the sand.

Question 5 (937,500 numbers still stand)
Is your number any of these?
    343,751 to 687,500
    875,001 or more
> 
Question 6 (812,500 numbers still stand)
Is your number any of these?
    218,751 to 328,125
    359,376 to 843,750
> 
Question 7 (656,250 numbers still stand)
Is your number any of these?
     31,247 to 164,062
    335,939 to 875,013
> 
Question 8 (500,013 numbers still stand)
Is your number any of these?
     50,780 to 128,904
    339,845 to 855,475
> 
Question 9 (363,288 numbers still stand)
Is your number any of these?
     39,060 to 207,047
    337,892 to 351,558
> 
Question 10 (253,922 numbers still stand)
Is your number any of these?
     43,940 to 144,526
    207,027 to 338,867
> 
Question 11 (171,895 numbers still stand)
Is your number any of these?
     47,848 to  85,921
    142,090 to 338,379
> 
Question 12 (113,291 numbers still stand)
Is your number any of these?
     48,582 to 142,824
    338,136 to 343,525
> 
Nine in ten are dust. I have not yet had to move a paw.

Question 13 (73,004 numbers still stand)
Is your number any of these?
    152,844 to 337,159
    338,014 to 338,625
> 
Question 14 (46,139 numbers still stand)
Is your number any of these?
     48,520 to 149,536
    336,303 to 337,952
> 
Question 15 (28,673 numbers still stand)
Is your number any of these?
     46,167 to  48,216
    150,404 to 337,982
> 
Question 16 (17,578 numbers still stand)
Is your number any of these?
     47,339 to  48,016
    329,854 to 337,967
> 
Question 17 (10,635 numbers still stand)
Is your number any of these?
     47,953 to 333,815
    337,175 to 337,959
> 
A man from Thebes got this far. He was sure of himself too.

Question 18 (6,361 numbers still stand)
Is your number any of these?
     48,009 to 332,144
    337,576 to 337,955
> 
Question 19 (3,771 numbers still stand)
Is your number any of these?
    330,985 to 337,868
    337,915 to 337,953
> 
Question 20 (2,210 numbers still stand)
Is your number any of these?
     48,093 to 330,480
    337,898 to 337,954
> 
Question 21 (1,280 numbers still stand)
Is your number any of these?
     48,002 to 330,885
    337,957 or more
> 
Her tail twitches. No number fits all that you have said. You have lied to me.

Question 22 (745 numbers still stand)
Is your number any of these?
     48,015 to  48,049
    330,620 or more
> 
Question 23 (433 numbers still stand)
Is your number any of these?
     48,031 to 330,752
    337,957 or more
> 
Question 24 (242 numbers still stand)
Is your number from 48,015 to 330,833?
> 
Question 25 (142 numbers still stand)
Is your number from 330,868 to 337,956?
> 
So few. I could greet them all by name.

Question 26 (79 numbers still stand)
Is your number from 330,871 to 337,896?
> 
Question 27 (41 numbers still stand)
Is your number any of these?
    337,897 to 337,911
    337,954
    337,956 or more
> 
Her claws come out a little. That is two lies, at the least.

Question 28 (21 numbers still stand)
Is your number from 337,904 to 337,955?
> 
Question 29 (12 numbers still stand)
Is your number from 337,907 to 337,954?
> 
She leans closer. If you have a lie left, now would be the time.

Question 30 (7 numbers still stand)
Is your number 337,954 or more?
> 
She smiles. Three lies are spent, traveler. Only the truth is left to you.

Question 31 (5 numbers still stand)
Is your number 337,906 or more?
> 
Question 32 (2 numbers still stand)
Is your number 337,955?
> 
The sphinx opens her other eye.

Your number is 337,955.
You lied three times, for all the good that it did you:

  Question 21: is it from 48,002 to 330,885, or 337,957 or more?
  You said yes.

  Question 27: is it from 337,897 to 337,911, or 337,954, or 337,956 or more?
  You said yes.

  Question 30: is it 337,954 or more?
  You said no.

If you say that I am wrong, tell me your number. If not, press Enter.
> 