stem,length_cm,grade
101,492,butt log
101,521,sawlog
101,463,sawlog
101,372,small log
101,320,pulpwood
102,300,energy wood
102,492,sawlog
102,431,sawlog
102,480,pulpwood
102,330,pulpwood
103,432,sawlog
103,461,sawlog
103,431,small log
103,420,pulpwood
104,522,sawlog
104,492,sawlog
104,433,sawlog
104,390,pulpwood
105,30,waste
105,480,pulpwood
105,312,veneer log
105,450,pulpwood
105,400,pulpwood
106,500,pulpwood
106,440,pulpwood
