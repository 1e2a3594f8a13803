aced alga ankh anti bios blah carb chai chia coed dang dibs docs dojo eave exes fave feds gibe glam
gyro hick kart lite mega miso mojo naan ohms pics poly reps ulna vape vlog wiki yang yuan zine zits
