# A customer sends money to a friend.
Phone: start
SIM:   main-menu "Sika"
         1 "Send money"
         2 "My PIN"
Phone: ok
Phone: open 1 "Send money"
SIM:   menu "Send to"
         1 "Ama Ɔfori"
         2 "Kwame Mensah"
Phone: select 2 "Kwame Mensah"
SIM:   ask "Amount in GH₵" digits 1-6
Phone: enter "50"
SIM:   ask "Enter PIN" hidden digits 4-4
Phone: enter "4821"
SIM:   command 13 "Sending..."
Phone: ok
SIM:   show "GH₵50 sent to Kwame Mensah"
Phone: ok
