800 applicants over 1 day
  day  waiting  mentors  capable  output
    8      366       89        0   -4.8%       ##|
   10      275      111        0   -4.4%       ##|
   20       19      119       75  +18.3%         |#########
   30       10       20      355  +45.7%         |#######################
   40        0       10      510  +53.5%         |###########################
   50        0        0      521  +56.8%         |############################
   60        0        0      521  +57.5%         |#############################
   70        0        0      521  +57.6%         |#############################
   80        0        0      521  +57.6%         |#############################
   90        0        0      521  +57.6%         |#############################
  79 short on day 90.
  Capable staff at the peak: early 563, late 569, night 289.
  149 failed the screening, and 130 gave up waiting.
  Most delay: classes, 3072 person-days.

800 applicants over 10 days
  day  waiting  mentors  capable  output
   10      282      107        0   -4.6%       ##|
   20       21      123       75  +15.5%         |########
   30       13       29      335  +46.1%         |#######################
   40        0       11      540  +56.1%         |############################
   50        0        0      551  +60.1%         |##############################
   60        0        0      551  +61.0%         |###############################
   70        0        0      551  +61.2%         |###############################
   80        0        0      551  +61.2%         |###############################
   90        0        0      551  +61.2%         |###############################
  49 short on day 90.
  Capable staff at the peak: early 583, late 581, night 287.
  154 failed the screening, and 95 gave up waiting.
  Most delay: classes, 2786 person-days.

800 applicants over 40 days
  day  waiting  mentors  capable  output
    9        6       44        0   -2.4%        #|
   10        0       51        0   -2.4%        #|
   20        8       68       19   +7.0%         |###
   30        6       81      171  +21.2%         |###########
   40       25       72      324  +39.5%         |####################
   50        2       32      481  +58.7%         |#############################
   60        0        6      635  +68.0%         |##################################
   70        0        0      646  +70.8%         |###################################
   80        0        0      646  +71.5%         |####################################
   90        0        0      646  +71.6%         |####################################
  600 recruits are capable on day 58.
  Capable staff at the peak: early 618, late 617, night 311.
  154 failed the screening, and 0 gave up waiting.
  Most delay: classes, 228 person-days.

Each season is one random draw. A campaign that only just meets the target may miss it on another.
