? Ich sehe den Hund.
I see the dog.
I see the hound.
I can see the dog.
I can see the hound.

? I am buying a car.
Ich kaufe ein Auto.
Ich kaufe einen Wagen.
Ich kaufe mir ein Auto.
Ich kaufe mir einen Wagen.
