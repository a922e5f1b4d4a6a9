# A fighting game with open chat.
violence = yes
violence_intensity = strong
violence_frequency = rarely
violence_context = realistic
blood = no
language = none
nudity = no
fear = no
gambling = no
chat = open
location = no
purchases = no
