At 08:30:00: 3 collected, 0 assigned, 0 awaiting confirmation, 1 unserved

Route of Ada (refuse, up to 2000 kg, until 07:00:00)
  06:05:00      broke down

Route of Bo (refuse, up to 2000 kg, until 06:40:00)
  06:30:00  done  100 kg  collect High St (Depot to Cross)
  06:51:00  done  200 kg  collect Clinic Rd (Mill to Clinic), for Ada
  07:01:00  done  300 kg  collect Market St (Clinic to Depot), for Di
  07:06:00  done    0 kg  unload at the tip
  07:06:00  done    0 kg  park at the depot

Route of Di (refuse, up to 2000 kg, until 06:59:00)
  06:45:00      broke down

The dispatcher's list
  Mill Lane  refuse  unserved
  Clinic Rd  refuse  collected by Bo
  High St    refuse  collected by Bo
  Market St  refuse  collected by Bo

Urgent streets
  Clinic Rd  refuse  done by Bo at 06:51:00
  Market St  refuse  done by Bo at 07:01:00

Overtime
  Bo  26m00s

Left for tomorrow
  Mill Lane  refuse  no time: Bo
