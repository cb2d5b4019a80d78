letter,change,detail
L02,withdraw,
L07,readdress,02134
L10,add_pages,1
