# sent_id = es-1
# text = Voy al mar.
1	Voy	ir	VERB	_	Mood=Ind|Person=1	0	root	_	_
2	al	al	ADP	_	_	3	case	_	_
3	mar	mar	NOUN	_	Gender=Masc	1	obl	_	SpaceAfter=No
4	.	.	PUNCT	_	_	1	punct	_	_

# sent_id = en-1
# text = Sue saw New York and Al Rome.
1	Sue	Sue	PROPN	NNP	_	2	nsubj	2:nsubj	_
2	saw	see	VERB	VBD	Tense=Past	0	root	0:root	_
3	New	New	ADJ	NNP	_	4	amod	4:amod	_
4	York	York	PROPN	NNP	_	2	obj	2:obj	_
5	and	and	CCONJ	CC	_	6	cc	6.1:cc	_
6	Al	Al	PROPN	NNP	_	2	conj	6.1:nsubj	_
6.1	saw	see	VERB	VBD	Tense=Past	_	_	2:conj:and	CopyOf=2
7	Rome	Rome	PROPN	NNP	_	6	orphan	6.1:obj	SpaceAfter=No
8	.	.	PUNCT	.	_	2	punct	2:punct	_

