# Ben divides "didn't", and draws on two lines.
┌─────nsubj──────┐
│  ┌─────aux────┐│┌──────obl──────[1]
│  │   ┌─advmod┐│││┌────obj────┐
│  │   │       │││││    ┌─det─┐│
▼  ▼   ▼       │││││    ▼     │▼
I did n't       see    the   man

[1]──────────┐
     ┌─case─┐│
     ▼      │▼
    with  binoculars
