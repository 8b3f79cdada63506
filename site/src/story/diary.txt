1927 A sailor at the docks gave me an egg for my umbrella. It has hatched. I shall call her NAME.
1928 Weighed NAME on the letter scales. She would go to Scotland for twopence.
1929 Took her in to Standard Two. The quietest lesson I have ever taught.
1930 Lost her for three days. She was in the watering can.
1931 The vicar says that she has no soul. She has eaten his buttonhole.
1932 Counted her rings with Father's reading glass. She keeps a better register than I do.
1933 Mr Ames proposed by the sundial. I said I could not think of moving the tortoise.
1934 Mr Ames has married a Miss Pratt. NAME and I are bearing up wonderfully.
1935 Bunting for the Jubilee. She wore a paper crown as far as the first step.
1936 Three kings in one year, and NAME has noticed none of them.
1937 Retired from the school. We now take the garden at about the same pace.
1938 Fitted for a gas mask. I asked, but they do not come in her size.
1939 The doctor says my sister's, and no stairs. I have written out instructions. Eleven pages.
1940 There is a stone in this garden that WALKS. Nobody in Stepney will believe me.
1941 Told NAME about our street being gone. She stayed for the whole thing.
1942 She has got her own air raid shelter and she never even had to dig it.
1943 A Yank give me gum for a go at holding her. Business is good.
1944 Planes going over all night in June. I counted 200 and she counted none.
1945 Mum has come for me. I put NAME in my case but she was too heavy so I owned up.
1946 Took possession of house, shed, and one tortoise not shown on the deeds.
1947 Snow to the sills. Went out twice nightly with a thermometer.
1948 They have nationalised my bridges. The ones in this garden remain in private hands.
1949 Timed NAME over a measured yard. Slow, but I have known worse on the branch line.
1950 Examined the shell. Thirteen plates to the vault, no mortar. I could not have done it.
1951 Went up to see the Dome of Discovery. We have a better one at home.
1952 Margaret died on the 9th of March. Sat in the garden. NAME sat too.
1953 Neighbours all indoors watching the Coronation. Had the lane to ourselves.
1954 End of rationing. Bought a banana. We went halves.
1955 She has walked into the same flowerpot for nine years. I admire a fixed timetable.
1956 Moved the flowerpot. She went and found it.
1957 The Russians have put up a moon. It goes round the world while she crosses the lawn.
1958 Oiled the gate, the shears, and in a moment of absence, the tortoise.
1959 They have opened a motorway. Cannot think what everyone is late for.
1960 Stream over its banks. Stood in the rain and took notes on the scour.
1961 Knees bad. Have had a stool put at each end of the path.
1962 Frost coming, and a long one by the look. Tools cleaned and hung in order.
1963 Darling, the house comes with a TORTOISE. I thought she was a doorstop.
1964 NAME adores strawberries. So do I. Why should either of us eat anything else?
1965 Number nineteen in the charts! Played it to her. She went in.
1966 Everyone shouting about football. We sunbathed.
1967 Forty people came for the weekend and stayed till October. One tried to marry her.
1968 On tour April to September. Sent NAME a postcard from Hamburg.
1969 Men on the moon, walking just like her.
1970 The band has split up. The drummer wanted custody.
1971 Can't do the new money. Can't do the new music. She never tries, the clever thing.
1972 Power cuts. Sang to her by candlelight, and it's the best house I've had in years.
1973 A man from the zoo peered at her and asked about her diet. I changed the subject.
1974 Selling up. I did love her, you know. I only hope it shows.
1975 Testudo, female, about 48 years. Garden: not yet classified. Notebook 1 begun.
1976 No rain since May. We share the bathwater: first me, then the children, then the beds.
1977 Offered NAME twelve leaves in random order. She ate the list.
1978 Mother says that the world stands on a tortoise. She has been saving her the coriander.
1979 Anil has learned to walk by holding on to her. He now walks very slowly.
1980 Found 1940 with a hand lens. Somebody small was doing his best.
1981 Street party for the wedding. She won second prize as a bowler hat.
1982 Paper rejected. The referee feels that one tortoise is not a sample.
1983 Paper accepted. NAME is thanked for her patience.
1984 No more wild tortoises are to be shipped here. Told her. Long overdue.
1985 A Mr Harker knocked, and asked if she was still alive. He wept on the lawn.
1986 Got the children up to see the comet. She is the only one of us who may see it again.
1987 The great storm took the old pear tree. She walks round where it was.
1988 Notebook 31. I begin to suspect that I am the one being observed.
1989 Anil asks why I measure her when I know that she has grown. Stood him against the door frame.
1990 Mother's ashes went to the river. I still put out the coriander.
1991 Made Professor. Came home and was trodden on.
1992 The house is very quiet with both children gone. One can hear her chewing.
1993 They want me at the herbarium in Pune. Forty notebooks, and I have barely begun.
1994 Note to self: find out what tortoises eat.
1995 6.52 to Waterloo, 20.15 back. Think I saw her on Sunday.
1996 Looked up tortoises on the Internet. The picture took longer than she does.
1997 Bought my niece a Tamagotchi. It died. Went outside and apologised to NAME.
1998 Frankfurt, mostly.
1999 Spent the year on the millennium bug. NAME is believed to be compliant.
2000 Trains flooded out. Home for nine days. She has a whole routine, it turns out.
2001 Made redundant. Lay on the lawn. After an hour she came and leaned on me.
2002 Going to Wales to mend boats. Should have sat out here more.
2003 Off nights, and too hot to sleep. Did NAME's obs. Pulse: eventually.
2004 My father says that in all his stories the tortoise is a rogue. They get on very well.
2005 Papa told her how she got her cracked shell, falling from the sky. She didn't deny it.
2006 Delivered 114 babies this year. None had the sense to arrive with a roof.
2007 The twins have made her a saddle. The saddle has been confiscated.
2008 The banks are falling over. NAME owns her home outright.
2009 School project on the oldest person you know. Papa is offended.
2010 Walked to a birth through snow up to my knees. Checked on her on the way back.
2011 Census night. The twins put her down as Lodger.
2012 The torch came down our lane. She raced it, in her way.
2013 Papa's chair is still by the sundial. She stops there every day.
2014 Found eleven pages of instructions behind the dresser. Miss Marlowe, we have tried.
2015 The twins have left for university. They each said goodbye to her first.
2016 A young woman came to view the house, and went straight past it to the garden.
2017 Grandad Wilf said there was a stone here that walks. I've bought it. It came with a house.
2018 Brought Grandad down for the day. He found his own six rings without his glasses.
2019 He left NAME his ration book. It says, sorry it wasn't more.
2020 Nobody may go anywhere. For once I'm living with an expert.
2021 She walked through a meeting, and now has more followers than the company.
2022 Forty degrees. Read Professor Shah's notes for 1976, and saved the bathwater.
2023 Baby Edie is here. Ife came out of retirement specially.
2024 Dug up a row of tiny bridge footings, dead level. Who WERE these people?
2025 Edie's first word is not Mummy.
2026 A hundred rings. We had cake on the lawn, and NAME walked through it and carried on.
