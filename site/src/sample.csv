date,bus,route,direction,departs,stop,on,off,certainty
2027-01-05,B14,7,Outbound,07:10,Central Station,30,0,sure
,,,,,Market Hall,11,7,guess
,,,,,Library,6,7,sure
,,,,,Mill Bridge,8,4,sure
,,,,,High School,16,19,guess
,,,,,Elm Park,1,6,fair
,,,,,Hospital,3,22,guess
,,,,,Tannery Lane,0,5,sure
,,,,,Old Chapel,3,11,fair
,,,,,Fish Quay,2,2,sure
,,,,,Ferry Pier,0,6,fair
2027-01-05,B14,7,Inbound,07:55,Ferry Pier,9,0,sure
,,,,,Fish Quay,6,1,sure
,,,,,Old Chapel,7,2,fair
,,,,,Tannery Lane,9,0,sure
,,,,,Hospital,12,8,fair
,,,,,Elm Park,4,2,fair
,,,,,High School,12,8,sure
,,,,,Mill Bridge,0,3,sure
,,,,,Library,4,4,fair
,,,,,Market Hall,3,15,sure
,,,,,Central Station,0,23,fair
2027-01-05,B22,12,Eastbound,08:05,University,22,0,sure
,,,,,Science Park,5,1,sure
,,,,,Observatory,9,1,sure
,,,,,Kiln Street,11,4,sure
,,,,,Town Hall,12,9,guess
,,,,,Central Station,8,21,fair
,,,,,Canal Basin,7,6,sure
,,,,,Stadium,2,12,fair
,,,,,Orchard Way,3,8,sure
,,,,,Hilltop,0,10,sure
2027-01-05,B22,12,Westbound,08:50,Hilltop,8,0,fair
,,,,,Orchard Way,3,1,fair
,,,,,Stadium,7,3,sure
,,,,,Canal Basin,9,2,fair
,,,,,Central Station,11,11,guess
,,,,,Town Hall,9,9,sure
,,,,,Kiln Street,4,8,fair
,,,,,Observatory,1,8,fair
,,,,,Science Park,0,5,sure
,,,,,University,0,12,sure
2027-01-05,B35,31,Outbound,09:20,Hospital,12,0,fair
,,,,,Beech Grove,2,2,guess
,,,,,Cemetery,5,2,fair
,,,,,The Green,0,13,guess
,,,,,Windmill,3,3,sure
,,,,,Long Meadow,1,9,guess
,,,,,Dairy Farm,2,6,fair
,,,,,Upper Ash,0,4,sure
2027-01-05,B35,31,Inbound,10:00,Upper Ash,4,0,sure
,,,,,Dairy Farm,7,1,sure
,,,,,Long Meadow,1,1,fair
,,,,,Windmill,3,2,sure
,,,,,The Green,4,2,fair
,,,,,Cemetery,3,4,sure
,,,,,Beech Grove,0,4,sure
,,,,,Hospital,0,8,sure
2027-01-05,B41,24,Eastbound,16:40,Airport,17,0,sure
,,,,,Cargo Road,8,0,sure
,,,,,Retail Park,18,7,guess
,,,,,Westgate,1,4,sure
,,,,,Museum,5,3,sure
,,,,,Market Hall,9,12,guess
,,,,,Corn Exchange,1,9,fair
,,,,,Baths,1,10,sure
,,,,,Eastfield,0,10,fair
2027-01-05,B41,24,Westbound,17:25,Eastfield,7,0,sure
,,,,,Baths,7,0,sure
,,,,,Corn Exchange,11,1,sure
,,,,,Market Hall,20,3,sure
,,,,,Museum,6,7,sure
,,,,,Westgate,4,9,sure
,,,,,Retail Park,5,16,fair
,,,,,Cargo Road,1,3,fair
,,,,,Airport,0,22,fair
2027-01-06,B14,7,Outbound,12:10,Central Station,8,0,sure
,,,,,Market Hall,7,2,sure
,,,,,Library,6,1,sure
,,,,,Mill Bridge,5,1,fair
,,,,,High School,9,8,sure
,,,,,Elm Park,1,6,sure
,,,,,Hospital,5,8,fair
,,,,,Tannery Lane,1,2,fair
,,,,,Old Chapel,0,3,fair
,,,,,Fish Quay,1,6,fair
,,,,,Ferry Pier,0,6,sure
2027-01-06,B14,7,Inbound,12:55,Ferry Pier,4,0,fair
,,,,,Fish Quay,7,0,sure
,,,,,Old Chapel,3,0,fair
,,,,,Tannery Lane,1,1,sure
,,,,,Hospital,9,4,fair
,,,,,Elm Park,3,3,sure
,,,,,High School,9,9,sure
,,,,,Mill Bridge,5,3,fair
,,,,,Library,3,3,fair
,,,,,Market Hall,3,12,sure
,,,,,Central Station,0,12,fair
2027-01-06,B18,7,Outbound,17:10,Central Station,20,0,sure
,,,,,Market Hall,19,3,guess
,,,,,Library,12,1,sure
,,,,,Mill Bridge,6,5,fair
,,,,,High School,18,14,fair
,,,,,Elm Park,3,6,sure
,,,,,Hospital,10,14,guess
,,,,,Tannery Lane,2,17,fair
,,,,,Old Chapel,1,5,sure
,,,,,Fish Quay,2,12,sure
,,,,,Ferry Pier,0,12,fair
2027-01-06,B18,7,Inbound,17:55,Ferry Pier,5,0,sure
,,,,,Fish Quay,7,2,fair
,,,,,Old Chapel,11,1,sure
,,,,,Tannery Lane,6,0,sure
,,,,,Hospital,12,4,sure
,,,,,Elm Park,4,3,fair
,,,,,High School,15,10,sure
,,,,,Mill Bridge,4,2,sure
,,,,,Library,4,8,sure
,,,,,Market Hall,2,16,sure
,,,,,Central Station,0,24,sure
2027-01-06,B22,12,Eastbound,15:05,University,17,0,sure
,,,,,Science Park,5,2,fair
,,,,,Observatory,5,2,fair
,,,,,Kiln Street,9,4,sure
,,,,,Town Hall,6,9,sure
,,,,,Central Station,9,11,fair
,,,,,Canal Basin,2,4,sure
,,,,,Stadium,0,4,sure
,,,,,Orchard Way,2,12,sure
,,,,,Hilltop,0,7,fair
2027-01-06,B22,12,Westbound,15:50,Hilltop,17,0,sure
,,,,,Orchard Way,7,1,fair
,,,,,Stadium,2,2,guess
,,,,,Canal Basin,4,3,fair
,,,,,Central Station,14,9,sure
,,,,,Town Hall,7,13,guess
,,,,,Kiln Street,5,4,sure
,,,,,Observatory,6,5,sure
,,,,,Science Park,0,5,sure
,,,,,University,0,23,sure
2027-01-06,B41,24,Eastbound,21:40,Airport,9,0,guess
,,,,,Cargo Road,1,2,sure
,,,,,Retail Park,2,4,fair
,,,,,Westgate,0,8,guess
,,,,,Museum,3,0,sure
,,,,,Market Hall,14,1,fair
,,,,,Corn Exchange,5,4,fair
,,,,,Baths,0,7,guess
,,,,,Eastfield,0,8,sure
