{"left":{"title":"Shell","instructor":"Ada"},"right":{"title":"Shell","instructor":"Ben"},"pairs":[{"left":{"id":24,"side":"left","position":0,"section":{"title":"Listing","minutes":20,"provides":["ls -f"],"needs":[],"typed_provides":["ls -F"],"typed_needs":[],"is_exercise":false,"is_essential":false,"notes":""}},"right":{"id":25,"side":"right","position":0,"section":{"title":"Listing","minutes":20,"provides":["ls -f"],"needs":[],"typed_provides":["ls -F"],"typed_needs":[],"is_exercise":false,"is_essential":false,"notes":""}},"is_settled":false},{"left":{"id":7,"side":"left","position":1,"section":{"title":"Loops","minutes":30,"provides":[],"needs":[],"typed_provides":[],"typed_needs":[],"is_exercise":false,"is_essential":false,"notes":""}},"is_settled":true},{"right":{"id":26,"side":"right","position":1,"section":{"title":"Loops","minutes":35,"provides":[],"needs":[],"typed_provides":[],"typed_needs":[],"is_exercise":false,"is_essential":false,"notes":""}},"is_settled":true},{"left":{"id":11,"side":"left","position":2,"section":{"title":"Wrap-up","minutes":10,"provides":[],"needs":[],"typed_provides":[],"typed_needs":[],"is_exercise":false,"is_essential":false,"notes":""}},"right":{"id":23,"side":"right","position":2,"section":{"title":"Wrap-up","minutes":10,"provides":[],"needs":[],"typed_provides":[],"typed_needs":[],"is_exercise":false,"is_essential":false,"notes":""}},"is_settled":false}],"by_hand":[{"left":7,"right":26}],"order":[24,11,7],"was_dragged":true,"lead":"left","day":{"start":540,"end":900,"longest_stretch":90,"break_minutes":15,"lunch":{"around":720,"minutes":45}},"next_id":27}