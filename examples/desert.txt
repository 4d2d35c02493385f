@copy F
@copy Z
@copy V
@copy L

He rides seven days {lost L} along a dull road.
{omits V}
For three days he finds no water, and what there is
is {*: bitter | Z: salt} and green. {resumes L}
{rejoins V}
Then he comes to a river. {only Z L} It is {*: wide | L: very wide}. {end only}
