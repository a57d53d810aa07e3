# What should happen in change-pin.trace: the SIM isn't meant to repeat the PIN.
Phone: start
SIM:   main-menu "Sika****"
         1 "Send money"
         2 "My PIN"
Phone: ok
Phone: open 2
SIM:   menu "My PIN"
         1 "Reset"
         2 "Change"
Phone: select 2 "Change"
SIM:   ask "New PIN" hidden digits 4-6
Phone: enter ****
SIM:   show "PIN changed. Ref ****"
Phone: ok
