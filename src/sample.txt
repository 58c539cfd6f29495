@title Ida Marsh, at her kitchen table
@note A made-up interview, to show how a transcript is tagged.

@event birth    Ida is born
@event school   Leaving school
@event flood    The flood
@event move     The move to Alder
@event barn     The barn fire
@event dance    Meeting Tom
@event wedding  The wedding
@event ruth     Ruth is born
@event cannery  The cannery job
@event father   Father dies
@event strike   The strike
@event back     Going back
@event fiddle   The lost fiddle

INTERVIEWER: Start wherever you like, Mrs. Marsh.

IDA: Then I'll start with the strike, since that's what you came for. Summer of sixty-eight. We walked out with the peaches still on the belt, and you could smell them from the highway for a week.
@clue strike in 1968 "Summer of sixty-eight"

IDA: I'd been on that line eight, ten years by then, and I wasn't frightened of a foreman. Once you've sat all night on a roof with the river going by, a man with a clipboard isn't much.
@clue cannery 8-10 years before strike "eight, ten years by then"
@about flood

INTERVIEWER: On a roof?
IDA: In the flood. That was forty-seven. Mother had the hens in a pillowcase, and she sang the whole night so we wouldn't hear the cattle.
@clue flood in 1947 "That was forty-seven"

IDA: Tom and I were married three years after the flood, and you could still see the water line on the church wall. It's in all the photographs, just over our heads.
@clue wedding three years after flood "three years after the flood"

IDA: But I'm getting ahead. I was born in 1929, in the back bedroom at Sutter's Bend. The doctor came in time for breakfast.
@clue birth in 1929 "I was born in 1929"

IDA: I left school at fourteen. Miss Aldous walked out to the farm to argue with Father, four miles in her good shoes. He gave her a ride home.
@clue school at age 14 "I left school at fourteen"

IDA: There was a fiddle, you know, that had been my grandfather's. Somebody lent it to somebody. I couldn't tell you when. I still look in shop windows.
@about fiddle

IDA: The barn burned two winters after we moved. Tom went in three times for the calves and came out with no eyebrows.
@clue barn two winters after move "two winters after we moved"

INTERVIEWER: When had you moved?
IDA: Oh, after the wedding, a good two years at least. We lived with his people first, and I'll say no more about that with the machine on.
@clue move at least 2 years after wedding "after the wedding, a good two years at least"

IDA: Ruth came the year after the fire. She's a 1956 baby, that much is on paper. We had her in a drawer, because the cradle had been up in the loft.
@clue ruth 1 year after barn "the year after the fire"
@clue ruth in 1956 "She's a 1956 baby"
@about barn

IDA: I never told you how I met him. It was at a Grange dance, after I'd left school, and he stood on my foot. He apologized every day up to the wedding, and never once since.
@clue dance after school "after I'd left school"
@clue dance before wedding "every day up to the wedding"

IDA: June of fifty-two, we were married. I wore my cousin's dress with the hem let down, and Father cried, and said it was the hay.
@clue wedding in 1952 "June of fifty-two"

IDA: Will you have more coffee? It's only going to go cold.

IDA: Father lived to hold Ruth, but he was gone before the strike, which is as well. He didn't hold with leaving fruit to spoil.
@clue father after ruth "Father lived to hold Ruth"
@clue father before strike "he was gone before the strike"

IDA: Eleven cents an hour, we won, and stools to sit on. The girls there now think the stools came with the building.
@about strike

IDA: I went back to the Bend just once, ten years or more after the strike. It's all willows. But I found the chimney, and I stood where the roof would have been, and I found I had every word of what Mother sang.
@clue back at least 10 years after strike "ten years or more after the strike"
@about flood
