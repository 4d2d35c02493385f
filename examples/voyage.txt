# Lines that begin with # are comments.
@copy A Venice
@copy B Paris
@copy C Oxford, lacks a leaf

We left the port with {*: the | B: a} fleet in {A C: May | B: June},
and the wind was {*: fair | C: very fair}. {lost C}
At Acre we bought {A: salt, silk and two camels | B: nothing}
and rested {A: there | B:}. {resumes C} Then we rode to Cambalu{*: c | B: k}.
