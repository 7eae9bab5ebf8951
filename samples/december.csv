Transaction Date,Post Date,Description,Amount
11/16/2026,11/17/2026,SAFEWAY #1472 SALEM OR,-143.88
11/18/2026,11/19/2026,REI #11 PORTLAND OR,149.00
11/19/2026,11/20/2026,SHELL OIL 57444216 SALEM OR,-46.02
11/22/2026,11/23/2026,NETFLIX.COM 866-579-7172 CA,-15.49
11/27/2026,11/28/2026,AMZN Mktp US*7Q1ZD03B2,-214.75
11/28/2026,11/30/2026,TST* THE COPPER KETTLE 28NOV,-74.10
11/30/2026,12/01/2026,SHELL OIL 10093377 BEND OR,-3.49
12/02/2026,12/02/2026,PAYMENT THANK YOU REF 90477,156.99
12/03/2026,12/04/2026,SQ *BLUE BOTTLE COFFEE 12/03,-5.75
12/06/2026,12/07/2026,AMZN Mktp US*9HH2K71C0,24.99
12/09/2026,12/10/2026,WALGREENS #4821 SALEM OR,-22.18
12/12/2026,12/14/2026,PORTLAND GENERAL ELEC 800-542-8818,-141.27
